// Searches for fences that pack a piece however it's dropped.
import ./angle { Angle, every_angle }
import ./fence { Fence }
import ./line { Line, Station, station_count }
import ./piece { Piece }
import ./ride

// Some fences to add, and the different headings that pieces have after them.
type Attempt { added: List<Fence>, headings: List<Angle> }

// The fewest fences that finish the job after those that are `placed`, or none if it would take
// more than there's `room` for.
pub fn finish(piece: Piece, placed: [Fence], room: Int) -> List<Fence>? {
  goal: List<Angle> = [ride.pocket(piece)]
  first = distinct(every_angle.map(start => ride.arrival(piece, placed, start)))
  var attempts: List<Attempt> = [Attempt { added: [], headings: first }]
  var seen = Set<List<Angle>>()
  for _ in 0..=room {
    if attempts.first_where(attempt => attempt.headings == goal) is some(found) {
      return found.added
    }

    attempts = one_fence_further(piece, attempts, edit seen)
  }

  none
}

fn one_fence_further(
  piece: Piece,
  attempts: [Attempt],
  edit seen: Set<List<Angle>>,
) -> List<Attempt> {
  var further = List<Attempt>()
  for attempt in attempts {
    for next in fence.settings {
      headings = distinct(attempt.headings.map(heading => next.pass(piece, heading).heading))
      if seen.has(headings) { continue }
      seen.add(headings)
      further.push(Attempt { added: attempt.added + [next], headings })
    }
  }

  further
}

fn distinct(headings: [Angle]) -> List<Angle> {
  var found = List<Angle>()
  for heading in headings.sorted() {
    if found.last() != heading { found.push(heading) }
  }

  found
}

// The fewest fences that pack a piece, or none if the belt is too short for it.
pub fn par(piece: Piece) -> Int? { (try finish(piece, [], station_count)).size }

// What to put at a station. A fence of none means that the one there should go.
pub data Hint { station: Station, fence: Fence? }

// One step toward a solution. Unless one fence is all that's wrong, it keeps as much of the line's
// beginning as it can. It's none if the line works already, or if no line would.
pub fn hint(piece: Piece, built: Line) -> Hint? {
  if finish(piece, built.fences(), 0) is not none { return none }
  if quick_fix(piece, built) is some(found) { return found }
  for station in reverse 0..station_count {
    // Fences are added next to the others, and not after a gap.
    if station > 0 and built.stations[station - 1..].all(held => held is none) { continue }
    rest = finish(piece, built.fences_before(station), station_count - station) else continue
    return Hint { station, fence: rest.first() }
  }

  none
}

// A fence that only needs removing or turning for the whole line to work.
fn quick_fix(piece: Piece, built: Line) -> Hint? {
  pocket = ride.pocket(piece)
  var choices: List<Fence?> = [none]
  for setting in fence.settings { choices.push(setting) }
  for station in reverse 0..station_count {
    if built.stations[station] is none { continue }
    var changed = copy built
    for choice in choices {
      changed.stations[station] = choice
      fences = changed.fences()
      if every_angle.all(start => ride.arrival(piece, fences, start) == pocket) {
        return Hint { station, fence: choice }
      }
    }
  }

  none
}
