// A batch of pieces on its way from the hopper to the box or the bin.
import ./angle { Angle }
import ./braid
import ./fence { Fence }
import ./piece { Piece }
import ./ride

pub const dozen = 12

pub data Rider { start: Angle, is_packed: Bool }

// The riders arrive in order, so those still to come are the last ones.
pub type Batch {
  pub readonly piece: Piece,
  pub readonly fences: List<Fence>,
  pub readonly riders: List<Rider>,
  pub readonly packed: Int,
  pub readonly rejected: Int,
  pub readonly to_come: Int,
}
  claim @packed + @rejected + @to_come == @riders.size
  claim 0 <= @to_come <= @riders.size
  claim @packed == @riders[..@riders.size - @to_come].count(rider => rider.is_packed)
  claim if @riders.all(rider => rider.is_packed) { ride.packs_all(@piece, @fences) }

// Drops a piece at each of these angles. If there's a stubborn exception it goes last, in place of
// the last angle, so that luck can't fill the box.
pub fn Batch.new(piece: Piece, fences: [Fence], drops: [Angle]) -> Batch {
  require drops.size > 0
  claim result.piece == piece and result.fences == fences
  claim result.riders.size == drops.size and result.to_come == drops.size
  claim every number in 0..drops.size - 1 { result.riders[number].start == drops[number] }
  claim match braid.stubborn(braid.strands(piece, fences)) {
    some(exception) => exception.starts.has(result.riders[drops.size - 1].start)
    none => result.riders[drops.size - 1].start == drops[drops.size - 1]
  }

  claim every rider in result.riders {
    rider.is_packed == ride.is_packed(piece, fences, rider.start)
  }

  claim if result.riders.all(rider => rider.is_packed) {
    every start in 0..360 { ride.is_packed(piece, fences, start) }
  }

  var starts: List<Angle> = drops
  if braid.stubborn(braid.strands(piece, fences)) is some(strand) {
    starts[starts.size - 1] = strand.middle()
  }

  riders = starts.map(start => Rider { start, is_packed: ride.is_packed(piece, fences, start) })
  Batch { piece, fences, riders, packed: 0, rejected: 0, to_come: drops.size }
}

// Counts the next piece, if one is still to come.
pub fn Batch.receive(edit self) {
  claim @riders == old @riders
  claim @to_come == max(old @to_come - 1, 0)

  if @to_come == 0 { return }
  if @riders[@riders.size - @to_come].is_packed { @packed += 1 } else { @rejected += 1 }
  @to_come -= 1
}

pub fn Batch.is_over(self) -> Bool {
  claim result == (@packed + @rejected == @riders.size)

  @to_come == 0
}

pub fn Batch.filled_the_box(self) -> Bool {
  claim result == (@is_over() and @riders.all(rider => rider.is_packed))

  @packed == @riders.size
}

// How many riders go to the same place ahead of this one, which gives it a pocket or a spot in the
// bin of its own.
pub fn Batch.place_of(self, number: Int) -> Int {
  require 0 <= number < @riders.size

  @riders[..number].count(rider => rider.is_packed == @riders[number].is_packed)
}

// No two pieces land in one pocket, or on one spot in the bin.
pub proof fn places_differ(batch: Batch, earlier: Int, later: Int) {
  require 0 <= earlier < later < batch.riders.size
  require batch.riders[earlier].is_packed == batch.riders[later].is_packed
  claim 0 <= batch.place_of(earlier) < batch.place_of(later) < batch.riders.size
}
