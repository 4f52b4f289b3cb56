// The braid, in which starting angles merge at each fence.
import ../dyes
import ../rules/angle { Angle }
import ../rules/braid { Rope, Strand }
import ../rules/line { Line }
import ../rules/piece { Piece, Side }
import ../rules/ride
import ../scene/floor
import ../scene/plait { Crossing, Spot }
import ../scene/route { Pose }
import ../scene/vector { Vector, at }
import ../words
import ./chocolate { Sprite }
import ./ink { Pen }

const degrees_per_thread = 6
const slice_width = 3.0
const label_left = floor.belt_end + 39.0
const label_room = floor.width - label_left - 8.0

pub type Diagram {
  sprite: Sprite,
  piece: Piece,
  strands: List<Strand>,
  crossings: List<Crossing>,
  colors: List<Text>,
}

pub fn Diagram.new(sprite: Sprite, piece: Piece, built: Line, strands: [Strand]) -> Diagram {
  stubborn = braid.stubborn(strands)
  colors =
    strands.map(strand => if strand == stubborn { ink.raspberry } else { dye(piece, strand) })
  Diagram { sprite, piece, strands, crossings: plait.crossings(built, strands), colors }
}

// A strand's color goes by its first side, so that it stays the same while the fences turn.
fn dye(piece: Piece, strand: Strand) -> Text {
  first = strand.passages.first() else return ink.mint
  dyes.of_side(piece, first.side)
}

pub fn Diagram.paint(self, pen: Pen, trial_start: Angle) {
  @paint_axis(pen)
  gathered = @crossings.first()?.end() else floor.belt_end
  @paint_threads(pen, gathered)
  @paint_ropes(pen, gathered)
  @paint_goal(pen, gathered)
  @paint_trial(pen, trial_start)
  for crossing in @crossings { @paint_knots(pen, crossing) }
  @paint_ends(pen)
}

fn Diagram.paint_token(self, pen: Pen, position: Vector, heading: Int, rim: Str) {
  ink.disc(pen, position, 16.5, rim)
  ink.disc(pen, position, 14.5, ink.cream)
  @sprite.paint(pen, Pose { position, heading: F64(heading) }, zoom: 0.45)
}

fn Diagram.paint_axis(self, pen: Pen) {
  for degrees in -180..=180 by 90 {
    y = plait.row(degrees)
    ink.stroke(pen, [at(plait.left, y), at(floor.belt_end, y)], "#43302a", 1.0)
    @paint_token(pen, at(63.0, y), degrees, ink.panel)
    ink.label(pen, words.degrees(degrees), at(45.0, y), ink.faint, size: 12, align: :right)
  }
}

// Until the first fence gathers them, the starting angles are drawn as separate threads.
fn Diagram.paint_threads(self, pen: Pen, end: F64) {
  is_sorted = @crossings.size > 0 and @strands.size > 1
  for number, strand in @strands {
    for index in 0..strand.starts.size by degrees_per_thread {
      start = strand.starts[index]
      color = if is_sorted { @colors[number] } else { "hsl({(start + 150) % 360} 55% 66%)" }
      ink.stroke(pen, plait.thread(@crossings, number, start, end), color, 1.6)
    }
  }
}

// The one heading that the box takes. The threads beside it are dimmed, or it would pass for one.
fn Diagram.paint_goal(self, pen: Pen, threads_end: F64) {
  y = plait.row_of(ride.pocket(@piece))
  ink.slab(pen, at(plait.left, y - 6.0), at(threads_end - plait.left, 12.0), "rgb(43 26 21 / 0.7)")
  ink.stroke(pen, [at(plait.left, y), at(floor.belt_end, y)], ink.mint, 1.6)
}

// Each thin slice is painted from back to front, so that strands pass over and under each other.
fn Diagram.paint_ropes(self, pen: Pen, from: F64) {
  numbers = List.filled_by(@strands.size, number => number)
  var x = from
  while x < floor.belt_end {
    for number in numbers.sorted_by(it => @spot(it, x).depth) {
      slice = [at(x, @spot(number, x).y), at(x + slice_width, @spot(number, x + slice_width).y)]
      thickness = 2.0 + 8.0 * (F64(@strands[number].starts.size) / 360.0).sqrt()
      ink.stroke(pen, slice, @colors[number], thickness)
    }

    x += slice_width
  }
}

fn Diagram.spot(self, number: Int, x: F64) -> Spot {
  plait.spot(@crossings, number, @strands[number].starts[0], x)
}

fn Diagram.paint_trial(self, pen: Pen, start: Angle) {
  number = @strands.find_where(it => it.starts.has(start)) else panic("every angle has a strand")
  path = plait.thread(@crossings, number, start, floor.belt_end)
  ink.dashes(pen, path, "white", 1.5)
  ink.disc(pen, path[0], 4.0, "white")
}

// The letters go on last, so that no knot hides one.
fn Diagram.paint_knots(self, pen: Pen, crossing: Crossing) {
  for rope in crossing.ropes {
    @paint_token(pen, crossing.knot(rope), rope.passage.heading, ink.panel)
  }

  for (side, place) in crossing.tags() {
    ink.disc(pen, place, plait.tag_radius, ink.panel)
    ink.label(pen, words.side_name(@piece, side), place, ink.cream, size: 14)
  }
}

data End { heading: Angle, text: Text, color: Text }

fn ends_of(piece: Piece, crossings: [Crossing]) -> List<End> {
  pocket = ride.pocket(piece)
  ropes: List<Rope> = crossings.last()?.ropes else []
  var found = ropes.map(rope => {
    heading = rope.passage.heading
    if heading == pocket {
      End {
        heading,
        text: "{rope.angle_count.with_noun("angle", "angles")} packed",
        color: ink.mint,
      }
    } else {
      End {
        heading,
        text: "{rope.angle_count} rejected, {words.miss(heading, pocket)} off",
        color: "#ffa9b9",
      }
    }
  })

  if found.all(end => end.heading != pocket) {
    found.push(End { heading: pocket, text: "The box wants this", color: ink.mint })
  }

  found.sorted_by(end => angle.signed(end.heading))
}

// The end that has the box's heading stays on the green line, if the others have room to make way.
fn rows_of(ends: [End], pocket: Angle) -> List<F64> {
  goal = ends.find_where(end => end.heading == pocket) else panic("the box's heading has an end")
  plait.spread(ends.map(end => plait.row_of(end.heading)), goal)
}

fn Diagram.paint_ends(self, pen: Pen) {
  ends = ends_of(@piece, @crossings)
  for number, y in rows_of(ends, ride.pocket(@piece)) {
    End { heading, text, color } = ends[number]
    @paint_token(pen, at(floor.belt_end + 14.0, y), heading, color)
    ink.label(pen, text, at(label_left, y), color, size: 16, align: :left, room: label_room)
  }
}
