// Running a batch, and remembering its dozen so that it can be repeated.
import ../rules/angle { Angle }
import ../rules/batch { Batch, dozen }
import ../scene/run { Run }
import ./game
import ./stars

// In the floor's units a second.
const belt_speed = 310.0

// A batch stays on the belt, riding or over, until it's cleared away as far as it had got. Either
// way its dozen can be repeated, until that's forgotten.
pub type Latest = forgotten | on_belt(Run) | cleared_away(Batch)

pub var latest = Latest.forgotten

// The batch that the counts and the verdict are for.
pub live counted: Batch? = if @latest is :on_belt(moving) { moving.batch } else { none }

live remembered: Batch? = match @latest {
  :forgotten => none
  :on_belt(moving) => moving.batch
  :cleared_away(earlier) => earlier
}

pub live is_riding = (@counted?.to_come else 0) > 0
pub live is_box_full = @counted?.filled_the_box() else false
pub live can_repeat = @remembered is not none and not @is_riding

// The counts and the verdict are always for the chocolate and the fences on the belt.
tested claim if @counted is some(counted) {
  counted.piece == game.piece and counted.fences == game.built.fences()
}

// A dozen never outlasts its chocolate's shape.
tested claim if @remembered is some(remembered) { remembered.piece == game.piece }

pub fn drop_new_dozen() {
  drops: List<Angle> = List.filled_by(dozen, _ => angle.wrap(Random.below(360)))
  @latest = :on_belt(Run(game.piece, game.built, drops))
}

pub fn repeat() {
  if @remembered is some(earlier) { @latest = :on_belt(Run.repeat(earlier, game.built)) }
}

pub fn skip_to_end() {
  if edit @latest is :on_belt(moving) { moving.finish() }
  award_star()
}

pub fn clear_away() {
  if @counted is some(counted) { @latest = :cleared_away(counted) }
}

fn award_star() {
  if @counted is some(counted) { stars.award(game.kind, counted) }
}

// These two also hear of changes that are made in another tab.
task call_off_batch {
  restart on game.built

  clear_away()
}

// No two chocolates have one shape, so choosing another forgets the dozen too.
task forget_dozen {
  restart on game.piece.shape

  @latest = :forgotten
}

task drive_belt {
  run while @is_riding

  var last_frame = await Window.next_frame()
  loop {
    now = await Window.next_frame()

    // A hidden tab gets no frames, and its batch waits to be watched.
    seconds = min(now - last_frame, 300.0) / 1000.0
    last_frame = now
    if edit @latest is :on_belt(moving) { moving.advance(belt_speed * seconds) }
    award_star()
  }
}
