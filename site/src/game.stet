// What the player has chosen and built.
import ./rules/angle { Angle }
import ./rules/assortment { Kind }
import ./rules/braid
import ./rules/fence { Fence }
import ./rules/line { Line, Station }
import ./rules/piece { Piece }

// When there's no exception to follow, the trial piece is dropped at an awkward angle.
const awkward_start: Angle = 140

pub var kind = Kind.cordial
var lines = Map<Text, Line>()

// The angle that the player has chosen for the trial piece, if any.
pub var followed: Angle? = none

pub live piece = Piece(@kind.shape())
pub live built = @lines.get(@kind.name) else Line {}
pub live strands = braid.strands(@piece, @built.fences())
pub live stubborn = braid.stubborn(@strands)
pub live trial_start = @followed else @stubborn?.middle() else awkward_start

pub fn choose(chosen: Kind) {
  @kind = chosen
  @followed = none
}

pub fn follow(start: Angle?) { @followed = start }

pub fn set_fence(station: Station, to: Fence?) {
  var changed = copy @built
  changed.stations[station] = to
  set_line(changed)
}

pub fn set_line(changed: Line) { @lines[@kind.name] = changed }
