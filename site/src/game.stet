// What the player has chosen and built.
import ./rules/angle { Angle }
import ./rules/assortment { Kind }
import ./rules/batch { dozen }
import ./rules/braid
import ./rules/fence { Fence }
import ./rules/line { Line, Station }
import ./rules/piece { Piece }
import ./rules/ride
import ./scene/run { Run }

// When there's no exception to follow, the trial piece is dropped at an awkward angle.
const awkward_start: Angle = 140

// In the floor's units a second.
const batch_speed = 310.0

pub var kind = Kind.cordial
var lines = Map<Text, Line>()

// The angle that the player has chosen for the trial piece, if any.
pub var followed: Angle? = none

// The latest batch, for as long as the chocolate and the fences are those that it began with.
pub var current_run: Run? = none

pub live counted = @current_run?.batch
pub live is_riding = (@counted?.to_come else 0) > 0
pub live piece = Piece(@kind.shape())
pub live pocket = ride.pocket(@piece)
pub live built = @lines.get(@kind.name) else Line {}
pub live strands = braid.strands(@piece, @built.fences())
pub live stubborn = braid.stubborn(@strands)
pub live trial_start = @followed else @stubborn?.middle() else awkward_start

pub fn choose(chosen: Kind) {
  if chosen == @kind { return }
  @kind = chosen
  @current_run = none
  @followed = none
}

pub fn follow(start: Angle?) { @followed = start }

pub fn set_fence(station: Station, to: Fence?) {
  var changed = copy @built
  changed.stations[station] = to
  set_line(changed)
}

pub fn set_line(changed: Line) {
  if changed == @built { return }
  @lines[@kind.name] = changed
  @current_run = none
}

pub fn run_batch() {
  drops: List<Angle> = List.filled_by(dozen, _ => angle.wrap(Random.below(360)))
  @current_run = Run(@piece, @built, drops)
}

pub fn skip_to_end() {
  if edit @current_run is some(moving) { moving.finish() }
}

task drive_belt {
  run while @is_riding

  var last_frame = await Window.next_frame()
  loop {
    now = await Window.next_frame()

    // A hidden tab gets no frames, and its batch waits to be watched.
    seconds = min(now - last_frame, 300.0) / 1000.0
    last_frame = now
    if edit @current_run is some(moving) { moving.advance(batch_speed * seconds) }
  }
}
