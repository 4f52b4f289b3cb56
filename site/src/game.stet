// What the player has chosen and built, and the batch that's on the belt.
import storage
import widgets/toasts
import ./rules/angle { Angle }
import ./rules/assortment { Kind }
import ./rules/batch { Batch, dozen }
import ./rules/braid
import ./rules/fence { Fence }
import ./rules/line { Line, Station }
import ./rules/piece { Piece }
import ./rules/progress { Medal }
import ./rules/ride
import ./rules/solver
import ./scene/handles { Handle }
import ./scene/run { Run }
import ./scene/vector { Vector }
import ./stars
import ./taps

const storage_key = "every-chocolate"

// When there's no exception to follow, the trial piece is dropped at an awkward angle.
const awkward_start: Angle = 70

// In the floor's units a second.
const batch_speed = 310.0

live saved = storage.slot(storage_key, progress.first_visit(), from_text: progress.read)

live collection = @saved.value.all_stars(stars.earned)

pub var kind = @saved.value.last_kind

// The angle that the player has chosen for the trial piece, if any.
pub var followed: Angle? = none

// The latest batch, for as long as the chocolate and the fences are those that it began with.
pub var current_run: Run? = none

// The batch that was last cleared off the belt, as far as it had got, so that it can be repeated.
var cleared_away: Batch? = none

pub live own_mold = @saved.value.own_mold
pub live can_go_back = @collection.way_back(@own_mold) is not none
pub live piece = Piece(@kind.shape(own_mold: @own_mold))
pub live pocket = ride.pocket(@piece)
pub live par = solver.par(@piece)
pub live built = @saved.value.line(@kind)
pub live is_at_par = @built.fences().size == @par
live strands = braid.strands(@piece, @built.fences())
pub live stubborn = braid.stubborn(@strands)
live exception = if @strands.size > 1 { @stubborn?.middle() } else { none }
pub live trial_start = @followed else @exception else awkward_start
pub live counted = @current_run?.batch
pub live is_riding = (@counted?.to_come else 0) > 0
pub live is_box_full = @counted?.filled_the_box() else false
live latest = if @counted is none { @cleared_away } else { @counted }
pub live can_repeat = @latest is not none and not @is_riding

// The counts and the verdict are always for the chocolate and the fences on the belt.
tested claim if @counted is some(counted) {
  counted.piece == @piece and counted.fences == @built.fences()
}

// A dozen never outlasts its chocolate's shape.
tested claim if @latest is some(latest) { latest.piece == @piece }

pub fn medal(of: Kind) -> Medal? { @collection.medal(of, @own_mold) }

pub fn choose(chosen: Kind) {
  @kind = chosen
  @followed = none
  @saved.change(it => it.last_kind = chosen)
}

// A batch that's over makes way for the trial piece.
pub fn follow(start: Angle?) {
  @followed = start
  if not @is_riding { clear_away_batch() }
}

fn clear_away_batch() {
  @cleared_away = @latest
  @current_run = none
}

pub fn set_fence(station: Station, to: Fence?) {
  if taps.is_stray or @built.stations[station] == to { return }
  name = @kind.name
  @saved.change(it => it.lines.get_or_insert(name, Line {}).stations[station] = to)
}

pub fn reshape(handle: Handle, point: Vector) {
  if taps.is_stray { return }
  @saved.change(it => it.remold(handles.pulled(it.own_mold, handle, point)))
}

pub fn go_back_to_starred() {
  earned = stars.earned
  @saved.change(it => it.go_back(it.all_stars(earned)))
}

pub fn clear_belt() {
  if not taps.is_stray { replace_line(@kind, Line {}, "Cleared") }
}

// Fences may have been built since a Clear, here or in another tab, so an Undo can be undone too.
action replace_line(of: Kind, take wanted: Line, verb: Literal) {
  overlap if running

  displaced = @saved.change(it => replace(edit it.lines.get_or_insert(of.name, Line {}), wanted))
  if displaced.fences().is_empty() or displaced == wanted { return }

  // A stray tap takes the toast away, so the offer is made again.
  while await toasts.show_with_button("{verb} the fences for {of.title}.", "Undo") {
    if not taps.is_stray { return replace_line(of, displaced, "Replaced") }
  }
}

pub fn run_batch() {
  drops: List<Angle> = List.filled_by(dozen, _ => angle.wrap(Random.below(360)))
  @current_run = Run(@piece, @built, drops)
}

pub fn repeat_batch() {
  if @latest is some(earlier) { @current_run = Run.repeat(earlier, @built) }
}

pub fn skip_to_end() {
  if edit @current_run is some(moving) { moving.finish() }
  award_medal()
}

fn award_medal() {
  if @counted is some(counted) and counted.filled_the_box() {
    @saved.read_again()
    star = @saved.value.star_for(@kind, counted) else return

    // If storage is full, the slot tells the player so, and tries again with its next save.
    if not stars.keep(star) { @saved.change(it => it.keep_within(star)) }
  }
}

task start_afresh {
  run while @saved.is_unreadable

  stars.set_aside()
}

// This also hears of changes that are made in another tab.
task call_off_batch {
  restart on @piece.shape, @built

  clear_away_batch()

  // No two chocolates have one shape, so this forgets the dozen when another is chosen too.
  if @cleared_away?.piece.shape != @piece.shape { @cleared_away = none }
}

task drive_belt {
  run while @is_riding

  var last_frame = await Window.next_frame()
  loop {
    now = await Window.next_frame()

    // A hidden tab gets no frames, and its batch waits to be watched.
    seconds = min(now - last_frame, 300.0) / 1000.0
    last_frame = now
    if edit @current_run is some(moving) { moving.advance(batch_speed * seconds) }
    award_medal()
  }
}
