// A batch of pieces on its way from the hopper to the box or the bin.
import ./angle { Angle }
import ./braid
import ./fence { Fence }
import ./piece { Piece }
import ./ride

pub const dozen = 12

pub data Rider { start: Angle, is_packed: Bool }

// The riders arrive in order, so those still to come are the last ones.
pub type Batch {
  pub readonly piece: Piece,
  pub readonly fences: List<Fence>,
  pub readonly riders: List<Rider>,
  pub readonly packed: Int,
  pub readonly rejected: Int,
  pub readonly to_come: Int,

  // The angles that these pieces started at on their first run, which a repeat drops them at too.
  pub readonly starts: List<Angle>,

  // How many were packed on their most recent earlier run that reached its end.
  pub readonly last_time: Int?,
}
  claim @packed + @rejected + @to_come == @riders.size
  claim 0 <= @to_come <= @riders.size
  claim @packed == @riders[..@riders.size - @to_come].count(rider => rider.is_packed)
  claim if @riders.all(rider => rider.is_packed) { ride.packs_all(@piece, @fences) }
  claim @riders.size == @starts.size and @starts.size > 0
  claim @riders == line_up(@piece, @fences, @starts)

// Drops a piece at each of these angles. If there's a stubborn exception it goes last, in place of
// the last angle, so that luck can't fill the box.
pub fn Batch.new(piece: Piece, fences: [Fence], drops: [Angle]) -> Batch {
  require drops.size > 0
  claim result.piece == piece and result.fences == fences
  claim result.riders.size == drops.size and result.to_come == drops.size
  claim result.starts == result.riders.map(rider => rider.start) and result.last_time is none
  claim every number in 0..drops.size - 1 { result.riders[number].start == drops[number] }
  claim match braid.stubborn(braid.strands(piece, fences)) {
    some(exception) => exception.starts.has(result.riders[drops.size - 1].start)
    none => result.riders[drops.size - 1].start == drops[drops.size - 1]
  }

  claim every rider in result.riders {
    rider.is_packed == ride.is_packed(piece, fences, rider.start)
  }

  var starts: List<Angle> = drops
  if braid.stubborn(braid.strands(piece, fences)) is some(strand) {
    starts[starts.size - 1] = strand.middle()
  }

  set_off(piece, fences, starts, none)
}

// Drops the same pieces once more, past these fences. This run may have been called off.
pub fn Batch.again(self, fences: [Fence]) -> Batch {
  claim result.piece == @piece and result.fences == fences and result.starts == @starts
  claim result.riders.size == @riders.size and result.to_come == @riders.size
  claim if fences == @fences { result.riders == @riders }

  // Each piece starts as it first did, except the last if luck would fill the box.
  spec last = @starts.size - 1
  spec is_lucky = (every start in @starts { ride.is_packed(@piece, fences, start) })
    and (any start in 0..360 { not ride.is_packed(@piece, fences, start) })
  claim every number in 0..last { result.riders[number].start == @starts[number] }
  claim if is_lucky {
    braid.stubborn(braid.strands(@piece, fences)) is some(exception)
      and exception.starts.has(result.riders[last].start)
  } else {
    result.riders[last].start == @starts[last]
  }

  claim every rider in result.riders {
    rider.is_packed == ride.is_packed(@piece, fences, rider.start)
  }

  // A run that was called off is passed over, and part of a count is never given as the whole.
  claim result.last_time
    == if @to_come == 0 { some(@riders.count(rider => rider.is_packed)) } else { @last_time }

  set_off(@piece, fences, @starts, if @is_over() { @packed } else { @last_time })
}

fn set_off(piece: Piece, fences: [Fence], starts: [Angle], last_time: Int?) -> Batch {
  require starts.size > 0

  riders = line_up(piece, fences, starts)
  Batch { piece, fences, riders, packed: 0, rejected: 0, to_come: starts.size, starts, last_time }
}

// Fences that have changed since the first run may pack all of these, and still reject another
// angle. Only then does the stubborn exception stand in for the last piece.
fn line_up(piece: Piece, fences: [Fence], starts: [Angle]) -> List<Rider> {
  require starts.size > 0

  var riders = starts.map(start => Rider { start, is_packed: ride.is_packed(piece, fences, start) })
  if riders.all(rider => rider.is_packed)
      and braid.stubborn(braid.strands(piece, fences)) is some(strand) {
    riders[riders.size - 1] = Rider { start: strand.middle(), is_packed: false }
  }

  riders
}

// Counts the next piece, if one is still to come.
pub fn Batch.receive(edit self) {
  claim @riders == old @riders
  claim @starts == old @starts and @last_time == old @last_time
  claim @to_come == max(old @to_come - 1, 0)

  if @to_come == 0 { return }
  if @riders[@riders.size - @to_come].is_packed { @packed += 1 } else { @rejected += 1 }
  @to_come -= 1
}

pub fn Batch.is_over(self) -> Bool {
  claim result == (@packed + @rejected == @riders.size)

  @to_come == 0
}

pub fn Batch.filled_the_box(self) -> Bool {
  claim result == (@is_over() and @riders.all(rider => rider.is_packed))

  @packed == @riders.size
}

// Whether the stubborn exception is riding in place of a repeat's own last piece.
pub fn Batch.has_stand_in(self) -> Bool { @riders.map(rider => rider.start) != @starts }

// How many riders go to the same place ahead of this one, which gives it a pocket or a spot in the
// bin of its own.
pub fn Batch.place_of(self, number: Int) -> Int {
  require 0 <= number < @riders.size

  @riders[..number].count(rider => rider.is_packed == @riders[number].is_packed)
}

// No two pieces land in one pocket, or on one spot in the bin.
pub proof fn places_differ(batch: Batch, earlier: Int, later: Int) {
  require 0 <= earlier < later < batch.riders.size
  require batch.riders[earlier].is_packed == batch.riders[later].is_packed
  claim 0 <= batch.place_of(earlier) < batch.place_of(later) < batch.riders.size
}
