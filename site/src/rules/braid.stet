// What becomes of all 360 starting angles at once.
import ./angle { Angle }
import ./fence { Fence, Passage }
import ./piece { Piece }
import ./ride

// Starting angles that share a whole ride, because the first fence put them on the same side.
pub data Strand { starts: List<Angle>, passages: List<Passage>, is_packed: Bool }
  where starts.size > 0

pub fn strands(piece: Piece, fences: [Fence]) -> List<Strand> {
  claim never panics
  claim terminates

  // No angle is left out or counted twice.
  claim every start in 0..360 {
    any strand in result { strand.starts.has(start) }
  }

  claim result.sum(strand => strand.starts.size) == 360
  claim every strand in result { strand.is_true(piece, fences) }
  claim every strand in result { strand.passages.size == fences.size }

  // Angles with the same ride share a strand, so none is thinner than it should be.
  claim every later in 0..result.size {
    every earlier in 0..later { not result[earlier].rides_like(result[later]) }
  }

  pocket = ride.pocket(piece)
  var found = List<Strand>()
  for start in 0..360 {
    passages = ride.passages(piece, fences, start)
    is_packed = ride.arrival(piece, fences, start) == pocket
    if found.find_where(it => it.passages == passages and it.is_packed == is_packed) is some(at) {
      found[at].starts.push(start)
    } else {
      found.push(Strand { starts: [start], passages, is_packed })
    }
  }

  found
}

// Whether a piece dropped at any of the strand's angles really does what the strand says.
spec fn Strand.is_true(self, piece: Piece, fences: [Fence]) -> Bool {
  every start in @starts {
    @passages == ride.passages(piece, fences, start)
      and @is_packed == ride.is_packed(piece, fences, start)
  }
}

spec fn Strand.rides_like(self, other: Strand) -> Bool {
  @passages == other.passages and @is_packed == other.is_packed
}

// A strand has all the angles that the first fence puts on its side, and no others.
pub proof fn one_strand_for_each_side(piece: Piece, fences: [Fence], start: Angle) {
  require fences.size > 0
  claim every strand in strands(piece, fences) {
    strand.starts.has(start) == (fences[0].pass(piece, start).side == strand.passages[0].side)
  }

  prove every strand in strands(piece, fences) {
    if fences[0].pass(piece, start).side == strand.passages[0].side { strand.starts.has(start) }
  } by {
    ride.alike_afterward(piece, fences, start, strand.starts[0], 0)
  }
}

// The angle halfway along the strand's arc, which may run through 0.
pub fn Strand.middle(self) -> Angle {
  claim @starts.has(result)

  beginning = @starts.find_where(start => not @starts.has(angle.wrap(start - 1))) else 0
  @starts[(beginning + @starts.size / 2) % @starts.size]
}

pub fn packed_angles(all: [Strand]) -> Int {
  all.filter(strand => strand.is_packed).sum(strand => strand.starts.size)
}

// The stubborn exception is the thinnest strand that's rejected, and so the easiest to overlook.
pub fn stubborn(all: [Strand]) -> Strand? {
  claim (result is none) == all.all(strand => strand.is_packed)
  claim if result is some(strand) { all.has(strand) and not strand.is_packed }
  claim if result is some(strand) {
    every other in all { other.is_packed or strand.starts.size <= other.starts.size }
  }

  all.filter(strand => not strand.is_packed).min_by(strand => strand.starts.size)
}

// Strands that have merged, by their positions in the list of all strands.
pub data Rope { passage: Passage, strands: List<Int>, angle_count: Int }

// The ropes that leave a fence, where the first fence is number 0.
pub fn ropes(all: [Strand], fence_number: Int) -> List<Rope> {
  require every strand in all { 0 <= fence_number < strand.passages.size }

  // Each strand is in exactly one rope, since no two ropes have the same side.
  claim every number in 0..all.size {
    any rope in result { rope.strands.has(number) }
  }

  claim every later in 0..result.size {
    every earlier in 0..later { result[earlier].passage.side != result[later].passage.side }
  }

  claim every rope in result { rope.gathers(all, all.size, fence_number) }
  claim result.sum(rope => rope.angle_count) == all.sum(strand => strand.starts.size)

  var found = Map<Angle, Rope>()
  for number, strand in all {
    invariant every side, made in found {
      made.passage.side == side and made.gathers(all, number, fence_number)
    }

    invariant every done in 0..number { found.has(all[done].passages[fence_number].side) }
    invariant found.values().sum(made => made.angle_count)
      == all[..number].sum(done => done.starts.size)

    passage = strand.passages[fence_number]
    edit rope = found.get_or_insert(passage.side, Rope { passage, strands: [], angle_count: 0 })
    rope.strands.push(number)
    rope.angle_count += strand.starts.size
  }

  found.values()
}

// Whether the rope has just those of the first `count` strands that leave on its side, once each,
// and adds up their angles.
spec fn Rope.gathers(self, all: [Strand], count: Int, fence_number: Int) -> Bool {
  @strands.size > 0
    and (every number in @strands {
      0 <= number < count and passage_of(all, number, fence_number)?.side == @passage.side
    })
    and (every number in 0..count {
      if passage_of(all, number, fence_number)?.side == @passage.side { @strands.has(number) }
    })
    and (every at in 1..@strands.size { @strands[at - 1] < @strands[at] })
    and passage_of(all, @strands[0], fence_number) == @passage
    and @angle_count == @strands.sum(number => all.get(number)?.starts.size else 0)
}

spec fn passage_of(all: [Strand], number: Int, fence_number: Int) -> Passage? {
  (try all.get(number)).passages.get(fence_number)
}

// At every fence the ropes' counts make 360, and each starting angle leaves as its rope shows.
pub proof fn ropes_are_true(piece: Piece, fences: [Fence], at: Int) {
  require 0 <= at < fences.size

  spec all = strands(piece, fences)
  claim ropes(all, at).sum(rope => rope.angle_count) == 360
  claim every rope in ropes(all, at) {
    every number in rope.strands {
      every start in all[number].starts { ride.passages(piece, fences, start)[at] == rope.passage }
    }
  }

  prove every rope in ropes(all, at) {
    every number in rope.strands { passage_of(all, number, at) == rope.passage }
  } by {
    strands_stay_alike(piece, fences, number, rope.strands[0], at, at)
  }
}

// Strands that share a rope at one fence share one at every later fence.
pub proof fn merged_strands_never_part(
  piece: Piece,
  fences: [Fence],
  a: Int,
  b: Int,
  at: Int,
  later: Int,
) {
  require 0 <= at <= later < fences.size

  spec all = strands(piece, fences)
  spec have_merged = any rope in ropes(all, at) { rope.strands.has(a) and rope.strands.has(b) }
  claim if have_merged {
    every rope in ropes(all, later) { rope.strands.has(a) == rope.strands.has(b) }
  }

  if have_merged { strands_stay_alike(piece, fences, a, b, at, later) }
}

proof fn strands_stay_alike(piece: Piece, fences: [Fence], a: Int, b: Int, at: Int, later: Int) {
  spec all = strands(piece, fences)

  require 0 <= at <= later < fences.size and 0 <= a < all.size and 0 <= b < all.size
  require passage_of(all, a, at)?.side == passage_of(all, b, at)?.side

  claim passage_of(all, a, later) == passage_of(all, b, later)

  ride.alike_afterward(piece, fences, all[a].starts[0], all[b].starts[0], at)
}
