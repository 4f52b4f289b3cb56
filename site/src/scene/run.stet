// A batch in motion: each piece rides its route, and then hops into the box or the bin.
import ../rules/angle { Angle }
import ../rules/batch { Batch }
import ../rules/line { Line }
import ../rules/piece { Piece }
import ./route { Pose, Route }
import ./vector { Vector, at, ease }

// These are lengths of the belt's travel.
const spacing = 135.0
const hop = 120.0

pub fn pocket_position(place: Int) -> Vector {
  at(1105.0 + 61.0 * F64(place % 3), 53.0 + 61.0 * F64(place / 3))
}

// The rows are staggered, so that the rejects look like a heap.
fn bin_position(place: Int) -> Vector {
  (column, row) = (place % 4, place / 4)
  at(F64(1106 + 37 * column + 10 * (row % 2)), F64(394 - 20 * row + 6 * (column % 2)))
}

pub type Run { pub readonly batch: Batch, pub readonly travel: F64 = 0.0, routes: List<Route> }

pub fn Run.new(piece: Piece, built: Line, drops: [Angle]) -> Run {
  at_the_hopper(Batch(piece, built.fences(), drops), built)
}

pub fn Run.repeat(earlier: Batch, built: Line) -> Run {
  at_the_hopper(earlier.again(built.fences()), built)
}

fn at_the_hopper(dropped: Batch, built: Line) -> Run {
  routes = dropped.riders.map(rider => Route(dropped.piece, built, rider.start))
  Run { batch: dropped, routes }
}

// Moves the belt on, and counts the pieces that land.
pub fn Run.advance(edit self, distance: F64) {
  @travel += distance
  while not @batch.is_over() and @hopped(@batch.packed + @batch.rejected) >= 1.0 {
    @batch.receive()
  }
}

pub fn Run.finish(edit self) {
  claim @batch.packed + @batch.rejected == (old @batch).riders.size

  while not @batch.is_over() { @advance(spacing) }
}

fn Run.ridden(self, number: Int) -> F64 { @travel - F64(number) * spacing }

// Goes from 0 as a piece leaves the belt to 1 as it lands.
fn Run.hopped(self, number: Int) -> F64 { (@ridden(number) - @routes[number].length()) / hop }

// Where the pieces are that have left the hopper.
pub fn Run.poses(self) -> List<Pose> {
  var found = List<Pose>()
  for number, rider in @batch.riders {
    if @ridden(number) < 0.0 { break }
    on_belt = @routes[number].pose_at(@ridden(number))
    place = @batch.place_of(number)
    position = if rider.is_packed { pocket_position(place) } else { bin_position(place) }
    found.push(on_belt.moved_toward(Pose { ..on_belt, position }, ease(@hopped(number))))
  }

  found
}
