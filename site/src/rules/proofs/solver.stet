// Why the search finds the fewest fences, though it drops any attempt whose headings it has seen.
part of solver

// Whether these fences turn pieces with any of these headings to fit the pocket.
spec fn finishes(piece: Piece, headings: [Angle], fences: [Fence]) -> Bool {
  every heading in headings {
    ride.heading_after(piece, fences, heading) == ride.pocket(piece)
  }
}

spec fn needs_over(piece: Piece, headings: [Angle], count: Int) -> Bool {
  every fences: List<Fence> {
    if fences.size <= count { not finishes(piece, headings, fences) }
  }
}

spec fn all_need_over(piece: Piece, attempts: [Attempt], count: Int) -> Bool {
  every attempt in attempts { needs_over(piece, attempt.headings, count) }
}

// Whether nothing that has been seen is nearer to the end than the best of these attempts.
spec fn leads_the_search(piece: Piece, attempts: [Attempt], seen: Set<List<Angle>>) -> Bool {
  every count in -1..=station_count {
    if all_need_over(piece, attempts, count) {
      every headings in seen { needs_over(piece, headings, count) }
    }
  }
}

spec fn are_arrivals(piece: Piece, fences: [Fence], headings: [Angle]) -> Bool {
  (every start in 0..360 { headings.has(ride.heading_after(piece, fences, start)) })
    and every heading in headings {
      any start in 0..360 { ride.heading_after(piece, fences, start) == heading }
    }
}

spec fn Attempt.follows_from(self, piece: Piece, first: [Angle]) -> Bool {
  every heading in first { @headings.has(ride.heading_after(piece, @added, heading)) }
}

spec fn Attempt.extends(self, piece: Piece, earlier: Attempt) -> Bool {
  @added.last() is some(next)
    and @added == earlier.added + [next]
    and @headings == past(piece, earlier.headings, next)
}

spec fn Attempt.extends_one_of(self, piece: Piece, attempts: [Attempt]) -> Bool {
  any earlier in attempts { @extends(piece, earlier) }
}

spec fn Attempt.is_explored(self, piece: Piece, seen: Set<List<Angle>>) -> Bool {
  every next: Fence { seen.has(past(piece, @headings, next)) }
}

spec fn has_only_gained(
  earlier: Set<List<Angle>>,
  seen: Set<List<Angle>>,
  attempts: [Attempt],
) -> Bool {
  every headings in seen {
    earlier.has(headings) or any attempt in attempts { attempt.headings == headings }
  }
}

proof fn finishing_packs_all(piece: Piece, placed: [Fence], first: [Angle]) {
  require are_arrivals(piece, placed, first)
  claim every added: List<Fence> {
    finishes(piece, first, added) == ride.packs_all(piece, placed + added)
  }

  prove every added: List<Fence> {
    every start in 0..360 {
      ride.heading_after(piece, placed + added, start)
        == ride.heading_after(piece, added, ride.heading_after(piece, placed, start))
    }
  } by {
    ride.one_after_another(piece, placed, added, start)
  }
}

proof fn still_follows(piece: Piece, first: [Angle], attempts: [Attempt], made: Attempt) {
  require every attempt in attempts { attempt.follows_from(piece, first) }
  require made.extends_one_of(piece, attempts)
  claim made.follows_from(piece, first)

  prove every earlier in attempts {
    every heading in first {
      if made.extends(piece, earlier) {
        made.headings.has(ride.heading_after(piece, made.added, heading))
      }
    }
  } by {
    ride.one_after_another(piece, earlier.added, [made.added[made.added.size - 1]], heading)
  }
}

// Headings that aren't packed yet need one fence more than whatever the next fence makes of them.
proof fn needs_one_more(piece: Piece, headings: List<Angle>, count: Int) {
  require not finishes(piece, headings, [])
  require every next: Fence { needs_over(piece, past(piece, headings, next), count) }
  claim needs_over(piece, headings, count + 1)

  prove every fences: List<Fence> {
    if 0 < fences.size <= count + 1 { not finishes(piece, headings, fences) }
  } by {
    prove not finishes(piece, past(piece, headings, fences[0]), fences[1..])
  }
}

// If no attempt has finished, the best of the further ones is a fence nearer than the best of them.
proof fn nothing_is_lost(
  piece: Piece,
  attempts: [Attempt],
  seen_earlier: Set<List<Angle>>,
  further: [Attempt],
  seen: Set<List<Angle>>,
) {
  require every attempt in attempts {
    attempt.is_explored(piece, seen) and not finishes(piece, attempt.headings, [])
  }

  require leads_the_search(piece, attempts, seen_earlier)
    and has_only_gained(seen_earlier, seen, further)
  claim every count in -1..=station_count {
    if all_need_over(piece, further, count) { all_need_over(piece, attempts, count + 1) }
  }

  claim leads_the_search(piece, further, seen)

  prove every count in -1..=station_count {
    if all_need_over(piece, further, count) { all_need_over(piece, attempts, count + 1) }
  } by {
    // This is what was proved for the count before.
    prove all_need_over(piece, attempts, count)
    prove every headings in seen { needs_over(piece, headings, count) }
    prove every attempt in attempts { needs_over(piece, attempt.headings, count + 1) } by {
      needs_one_more(piece, attempt.headings, count)
    }
  }
}

proof fn needs_no_more(piece: Piece, placed: [Fence], added: List<Fence>) {
  claim if ride.packs_all(piece, placed + added) { not falls_short(piece, placed, added.size) }
}
