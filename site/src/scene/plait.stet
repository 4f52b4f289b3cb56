// Where the braid's strands run. Left to right is along the belt, and height is a piece's heading.
import math { tau }
import ../rules/angle { Angle }
import ../rules/braid { Rope, Strand }
import ../rules/line { Line }
import ../rules/piece { Side }
import ./floor
import ./vector { Vector, at, ease, mix }

pub const height = 300.0
pub const left = 84.0
const units_per_degree = 0.72

// A fence's strands bend over this stretch around its pivot, and are labeled just after it.
const bend_before = 100.0
const bend_after = 15.0
const knot_after = 34.0

const twist_length = 46.0
const label_height = 28.0
pub const tag_radius = 9.0

// Facing forward is in the middle.
pub fn row(signed_degrees: Int) -> F64 { height / 2.0 + F64(signed_degrees) * units_per_degree }

pub fn row_of(heading: Angle) -> F64 { row(angle.signed(heading)) }

// One fence's place, and the ropes that leave it.
pub data Crossing { x: F64, ropes: List<Rope> }

pub fn crossings(built: Line, strands: [Strand]) -> List<Crossing> {
  blades = floor.blades(built)
  List.filled_by(blades.size, number => {
    Crossing { x: blades[number].pivot.x, ropes: braid.ropes(strands, number) }
  })
}

pub fn Crossing.end(self) -> F64 { @x + bend_after }

pub fn Crossing.knot(self, rope: Rope) -> Vector {
  at(@x + knot_after, row_of(rope.passage.heading))
}

// Where each rope's letter goes: beside its knot, or as near as the other letters allow.
pub fn Crossing.tags(self) -> List<(Side, Vector)> {
  ropes = @ropes.sorted_by(rope => angle.signed(rope.passage.heading))
  rows = spread(ropes.map(rope => @knot(rope).y), 0, apart: 2.0 * tag_radius)
  List.filled_by(ropes.size, number => {
    (ropes[number].passage.side, at(@x + knot_after + 21.0, rows[number] - 10.0))
  })
}

// A strand's height, and how far toward the viewer it is as it winds around the others in its rope.
pub data Spot { y: F64, depth: F64 }

// Where the piece that's dropped at `start`, which belongs to this strand, is drawn at `x`.
pub fn spot(all: [Crossing], strand: Int, start: Angle, x: F64) -> Spot {
  var found = Spot { y: row_of(start), depth: 0.0 }
  for crossing in all {
    share = ease((x - crossing.x + bend_before) / (bend_before + bend_after))
    next = crossing.spot_after(strand, x)
    found = Spot { y: mix(found.y, next.y, share), depth: mix(found.depth, next.depth, share) }
  }

  found
}

fn Crossing.spot_after(self, strand: Int, x: F64) -> Spot {
  rope = @ropes.first_where(it => it.strands.has(strand)) else panic("every strand is in a rope")
  plies = F64(rope.strands.size)
  phase = tau * (x / twist_length + F64(rope.strands.count(other => other < strand)) / plies)
  Spot {
    y: row_of(rope.passage.heading) + 4.2 * (plies - 1.0).sqrt() * phase.sin(),
    depth: phase.cos(),
  }
}

// One starting angle's path, from the left edge up to `end`.
pub fn thread(all: [Crossing], strand: Int, start: Angle, end: F64) -> List<Vector> {
  steps = ((end - left) / 4.0).to_int_clamped(1, 1000)
  List.filled_by(steps + 1, step => {
    x = mix(left, end, F64(step) / F64(steps))
    at(x, spot(all, strand, start, x).y)
  })
}

// Moves rows apart where their labels would overlap. They're given from the top down, and the one
// at `anchor` moves only if others would be pushed off the picture.
pub fn spread(take rows: List<F64>, anchor: Int, apart: F64 = label_height) -> List<F64> {
  for number in reverse 0..anchor { rows[number] = min(rows[number], rows[number + 1] - apart) }

  rows[0] = max(rows[0], row(-180))
  for number in 1..rows.size { rows[number] = max(rows[number], rows[number - 1] + apart) }

  var limit = row(180)
  for number in reverse 0..rows.size {
    rows[number] = min(rows[number], limit)
    limit = rows[number] - apart
  }

  rows
}

expect spread([50.0, 60.0, 150.0, 270.0, 275.0], 0)
  == [50.0, 78.0, 150.0, row(180) - 28.0, row(180)]

expect spread([140.0, 149.0, 150.0, 151.0], 2) == [94.0, 122.0, 150.0, 178.0]
