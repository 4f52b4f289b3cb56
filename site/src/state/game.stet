// What the player has chosen and built, and the batch that's on the belt.
import widgets/toasts
import ../rules/angle { Angle }
import ../rules/assortment { Kind }
import ../rules/batch { Batch, dozen }
import ../rules/braid
import ../rules/fence { Fence }
import ../rules/line { Line, Station }
import ../rules/piece { Piece }
import ../rules/ride
import ../rules/solver
import ../scene/handles { Handle }
import ../scene/run { Run }
import ../scene/vector { Vector }
import ./saving
import ./stars

// When there's no exception to follow, the trial piece is dropped at an awkward angle.
const awkward_start: Angle = 70

// In the floor's units a second.
const batch_speed = 310.0

pub var kind = saving.saved.last_kind

// The angle that the player has chosen for the trial piece, if any.
pub var followed: Angle? = none

// The latest batch, for as long as the chocolate and the fences are those that it began with.
pub var current_run: Run? = none

// The batch that was last cleared off the belt, as far as it had got, so that it can be repeated.
var cleared_away: Batch? = none

pub live own_mold = saving.saved.own_mold
pub live piece = Piece(@kind.shape(own_mold: @own_mold))
pub live pocket = ride.pocket(@piece)
pub live par = solver.par(@piece)
pub live built = saving.saved.line(@kind)
pub live is_at_par = @built.fences().size == @par
live strands = braid.strands(@piece, @built.fences())
pub live stubborn = braid.stubborn(@strands)
live exception = if @strands.size > 1 { @stubborn?.middle() } else { none }
pub live trial_start = @followed else @exception else awkward_start
pub live counted = @current_run?.batch
pub live is_riding = (@counted?.to_come else 0) > 0
pub live is_box_full = @counted?.filled_the_box() else false
live latest = if @counted is none { @cleared_away } else { @counted }
pub live can_repeat = @latest is not none and not @is_riding

// The counts and the verdict are always for the chocolate and the fences on the belt.
tested claim if @counted is some(counted) {
  counted.piece == @piece and counted.fences == @built.fences()
}

// A dozen never outlasts its chocolate's shape.
tested claim if @latest is some(latest) { latest.piece == @piece }

pub fn choose(chosen: Kind) {
  @kind = chosen
  @followed = none
  saving.remember_kind(chosen)
}

// A batch that's over makes way for the trial piece.
pub fn follow(start: Angle?) {
  @followed = start
  if not @is_riding { clear_away_batch() }
}

fn clear_away_batch() {
  @cleared_away = @latest
  @current_run = none
}

pub fn set_fence(station: Station, to: Fence?) {
  if @built.stations[station] == to { return }
  name = @kind.name
  saving.change(it => it.lines.get_or_insert(name, Line {}).stations[station] = to)
}

pub fn reshape(handle: Handle, point: Vector) {
  saving.change(it => it.remold(handles.pulled(it.own_mold, handle, point)))
}

pub fn clear_belt() { _ = replace_line(@kind, Line {}, "Cleared") }

// Returns false if the change was refused. Fences may have been built since a Clear, here or in
// another tab, so an Undo can be undone too.
fn replace_line(of: Kind, wanted: Line, verb: Literal) -> Bool {
  displaced = saving.change(it => replace(edit it.lines.get_or_insert(of.name, Line {}), wanted))
    else return false
  if not displaced.fences().is_empty() and displaced != wanted { offer_undo(of, displaced, verb) }
  true
}

action offer_undo(of: Kind, displaced: Line, verb: Literal) {
  overlap if running

  // A press that's refused still takes the toast away, so the offer is made again.
  while await toasts.show_with_button("{verb} the fences for {of.title}.", "Undo") {
    if replace_line(of, displaced, "Replaced") { return }
  }
}

pub fn run_batch() {
  drops: List<Angle> = List.filled_by(dozen, _ => angle.wrap(Random.below(360)))
  @current_run = Run(@piece, @built, drops)
}

pub fn repeat_batch() {
  if @latest is some(earlier) { @current_run = Run.repeat(earlier, @built) }
}

pub fn skip_to_end() {
  if edit @current_run is some(moving) { moving.finish() }
  award_medal()
}

fn award_medal() {
  if @counted is some(counted) { stars.award(@kind, counted) }
}

// This also hears of changes that are made in another tab.
task call_off_batch {
  restart on @piece.shape, @built

  clear_away_batch()

  // No two chocolates have one shape, so this forgets the dozen when another is chosen too.
  if @cleared_away?.piece.shape != @piece.shape { @cleared_away = none }
}

task drive_belt {
  run while @is_riding

  var last_frame = await Window.next_frame()
  loop {
    now = await Window.next_frame()

    // A hidden tab gets no frames, and its batch waits to be watched.
    seconds = min(now - last_frame, 300.0) / 1000.0
    last_frame = now
    if edit @current_run is some(moving) { moving.advance(batch_speed * seconds) }
    award_medal()
  }
}
