// Searches for fences that pack a piece however it's dropped.
import ./angle { Angle, every_angle }
import ./fence { Fence }
import ./line { Line, Station, station_count }
import ./piece { Piece }
import ./ride

part proofs/solver

// Some fences to add, and the different headings that pieces have after them.
type Attempt { added: List<Fence>, headings: List<Angle> }

// The fewest fences that finish the job after those that are `placed`, or none if it would take
// more than there's `room` for.
pub fn finish(piece: Piece, placed: [Fence], room: Int) -> List<Fence>? {
  require 0 <= room <= station_count
  claim if result is some(added) { added.size <= room and ride.packs_all(piece, placed + added) }
  claim falls_short(piece, placed, if result is some(added) { added.size - 1 } else { room })

  pocket = ride.pocket(piece)
  var attempts: List<Attempt> = [Attempt { added: [], headings: arrivals(piece, placed) }]
  spec first = attempts[0].headings
  var seen = Set<List<Angle>>()
  for count in 0..room + 1 {
    invariant every attempt in attempts {
      attempt.added.size == count and attempt.follows_from(piece, first)
    }

    // Dropping the attempts whose headings were seen before has lost no shorter line.
    invariant leads_the_search(piece, attempts, seen)
    invariant every more in -1..=room - count {
      if all_need_over(piece, attempts, more) { needs_over(piece, first, count + more) }
    }

    if attempts.first_where(it => it.headings.all(heading => heading == pocket)) is some(found) {
      prove all_need_over(piece, attempts, -1)
      proof finishing_packs_all(piece, placed, first)
      return found.added
    }

    spec (earlier, seen_earlier) = (attempts, seen)
    attempts = one_fence_further(piece, attempts, edit seen)
    proof nothing_is_lost(piece, earlier, seen_earlier, attempts, seen)
    prove every attempt in attempts {
      attempt.added.size == count + 1 and attempt.follows_from(piece, first)
    } by {
      still_follows(piece, first, earlier, attempt)
    }
  }

  prove all_need_over(piece, attempts, -1)
  proof finishing_packs_all(piece, placed, first)
  none
}

// Tries every fence after every attempt, and keeps those that give headings not seen before.
fn one_fence_further(
  piece: Piece,
  attempts: [Attempt],
  edit seen: Set<List<Angle>>,
) -> List<Attempt> {
  claim every made in result { made.extends_one_of(piece, attempts) }
  claim every attempt in attempts { attempt.is_explored(piece, seen) }
  claim has_only_gained(old seen, seen, result)

  proof fence.no_setting_is_missing()
  var further = List<Attempt>()
  for done, attempt in attempts {
    invariant every made in further { made.extends_one_of(piece, attempts) }
    invariant every earlier in attempts[..done] { earlier.is_explored(piece, seen) }
    invariant has_only_gained(old seen, seen, further)

    for tried, next in fence.settings {
      invariant every made in further { made.extends_one_of(piece, attempts) }
      invariant every earlier in attempts[..done] { earlier.is_explored(piece, seen) }
      invariant every setting in fence.settings[..tried] {
        seen.has(past(piece, attempt.headings, setting))
      }

      invariant has_only_gained(old seen, seen, further)

      headings = past(piece, attempt.headings, next)
      if seen.has(headings) { continue }
      seen.add(headings)
      further.push(Attempt { added: attempt.added + [next], headings })
    }
  }

  further
}

// The different headings with which pieces reach the end of these fences.
fn arrivals(piece: Piece, fences: [Fence]) -> List<Angle> {
  claim are_arrivals(piece, fences, result)

  proof angle.no_angle_is_missing()
  distinct(every_angle.map(start => ride.arrival(piece, fences, start)))
}

// The different headings that one more fence turns these into.
fn past(piece: Piece, headings: [Angle], next: Fence) -> List<Angle> {
  claim every heading in headings { result.has(next.pass(piece, heading).heading) }
  claim every turned in result {
    any heading in headings { next.pass(piece, heading).heading == turned }
  }

  distinct(headings.map(heading => next.pass(piece, heading).heading))
}

fn distinct(headings: [Angle]) -> List<Angle> {
  claim every heading in headings { result.has(heading) }
  claim every heading in result { headings.has(heading) }

  var found = List<Angle>()
  for heading in headings.sorted() {
    if found.last() != heading { found.push(heading) }
  }

  found
}

// The fewest fences that pack a piece, or none if the belt is too short for it.
pub fn par(piece: Piece) -> Int? {
  // Gold can be won.
  claim if result is some(count) {
    count <= station_count
      and any fences: List<Fence> { fences.size == count and ride.packs_all(piece, fences) }
  }

  // No player can beat par, or pack a piece that's said to be impossible.
  claim every fences: List<Fence> {
    if fences.size <= station_count and ride.packs_all(piece, fences) {
      result is some(count) and count <= fences.size
    }
  }

  (try finish(piece, [], station_count)).size
}

// Whether no `count` fences or fewer, after those that are placed, would pack every angle.
spec fn falls_short(piece: Piece, placed: [Fence], count: Int) -> Bool {
  every added: List<Fence> {
    if added.size <= count { not ride.packs_all(piece, placed + added) }
  }
}

// What to put at a station. A fence of none means that the one there should go.
pub data Hint { station: Station, fence: Fence? }

// One step toward a solution. Unless one fence is all that's wrong, it keeps as much of the line's
// beginning as it can. It's none if the line works already, or if no line would.
pub fn hint(piece: Piece, built: Line) -> Hint? {
  claim if result is none { ride.packs_all(piece, built.fences()) or par(piece) is none }
  claim if ride.packs_all(piece, built.fences()) { result is none }

  proof needs_no_more(piece, built.fences(), [])
  if finish(piece, built.fences(), 0) is not none { return none }
  if quick_fix(piece, built) is some(found) { return found }
  for station in reverse 0..station_count {
    // Fences are added next to the others, and not after a gap.
    if station > 0 and built.stations[station - 1..].all(held => held is none) { continue }
    rest = finish(piece, built.fences_before(station), station_count - station) else continue
    return Hint { station, fence: rest.first() }
  }

  none
}

// A fence that only needs removing or turning for the whole line to work.
fn quick_fix(piece: Piece, built: Line) -> Hint? {
  pocket = ride.pocket(piece)
  var choices: List<Fence?> = [none]
  for setting in fence.settings { choices.push(setting) }
  for station in reverse 0..station_count {
    if built.stations[station] is none { continue }
    var changed = copy built
    for choice in choices {
      changed.stations[station] = choice
      fences = changed.fences()
      if every_angle.all(start => ride.arrival(piece, fences, start) == pocket) {
        return Hint { station, fence: choice }
      }
    }
  }

  none
}
