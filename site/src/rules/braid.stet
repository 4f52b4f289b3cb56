// What becomes of all 360 starting angles at once.
import ./angle { Angle }
import ./fence { Fence, Passage }
import ./piece { Piece }
import ./ride

// Starting angles that share a whole ride, because the first fence put them on the same side.
pub data Strand { starts: List<Angle>, passages: List<Passage>, is_packed: Bool }
  where starts.size > 0

pub fn strands(piece: Piece, fences: [Fence]) -> List<Strand> {
  // No angle is left out or counted twice.
  claim every start in 0..360 {
    any strand in result { strand.starts.has(start) }
  }

  claim result.sum(strand => strand.starts.size) == 360
  claim every strand in result { strand.is_true(piece, fences) }
  claim every strand in result { strand.passages.size == fences.size }

  // Angles with the same ride share a strand, so none is thinner than it should be.
  claim every later in 0..result.size {
    every earlier in 0..later { not result[earlier].rides_like(result[later]) }
  }

  pocket = ride.pocket(piece)
  var found = List<Strand>()
  for start in 0..360 {
    passages = ride.passages(piece, fences, start)
    is_packed = ride.arrival(piece, fences, start) == pocket
    if found.find_where(it => it.passages == passages and it.is_packed == is_packed) is some(at) {
      found[at].starts.push(start)
    } else {
      found.push(Strand { starts: [start], passages, is_packed })
    }
  }

  found
}

// Whether a piece dropped at any of the strand's angles really does what the strand says.
spec fn Strand.is_true(self, piece: Piece, fences: [Fence]) -> Bool {
  every start in @starts {
    @passages == ride.passages(piece, fences, start)
      and @is_packed == ride.is_packed(piece, fences, start)
  }
}

spec fn Strand.rides_like(self, other: Strand) -> Bool {
  @passages == other.passages and @is_packed == other.is_packed
}

// A strand has all the angles that the first fence puts on its side, and no others.
pub proof fn one_strand_for_each_side(piece: Piece, fences: [Fence], start: Angle) {
  require fences.size > 0
  claim every strand in strands(piece, fences) {
    strand.starts.has(start) == (fences[0].pass(piece, start).side == strand.passages[0].side)
  }

  prove every strand in strands(piece, fences) {
    if fences[0].pass(piece, start).side == strand.passages[0].side { strand.starts.has(start) }
  } by {
    ride.alike_afterward(piece, fences, start, strand.starts[0], 0)
    prove strand.passages == ride.passages(piece, fences, start)
  }
}

// The angle halfway along the strand's arc, which may run through 0.
pub fn Strand.middle(self) -> Angle {
  claim @starts.has(result)

  beginning = @starts.find_where(start => not @starts.has(angle.wrap(start - 1))) else 0
  @starts[(beginning + @starts.size / 2) % @starts.size]
}

pub fn packed_angles(all: [Strand]) -> Int {
  all.filter(strand => strand.is_packed).sum(strand => strand.starts.size)
}

// The stubborn exception is the thinnest strand that's rejected, and so the easiest to overlook.
pub fn stubborn(all: [Strand]) -> Strand? {
  claim (result is none) == all.all(strand => strand.is_packed)
  claim if result is some(strand) { all.has(strand) and not strand.is_packed }
  claim if result is some(strand) {
    every other in all { other.is_packed or strand.starts.size <= other.starts.size }
  }

  all.filter(strand => not strand.is_packed).min_by(strand => strand.starts.size)
}

// Strands that have merged, by their positions in the list of all strands.
pub data Rope { passage: Passage, strands: List<Int>, angle_count: Int }

// The ropes that leave a fence, where the first fence is number 0.
pub fn ropes(all: [Strand], fence_number: Int) -> List<Rope> {
  var found = Map<Angle, Rope>()
  for number, strand in all {
    passage = strand.passages[fence_number]
    edit rope = found.get_or_insert(passage.side, Rope { passage, strands: [], angle_count: 0 })
    rope.strands.push(number)
    rope.angle_count += strand.starts.size
  }

  found.values()
}
