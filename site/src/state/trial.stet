// The trial piece, which rides the belt over and over when no batch is on it.
import ../rules/angle { Angle }
import ./batches
import ./game

// When there's no exception to follow, the trial piece is dropped at an awkward angle.
const awkward_angle: Angle = 70

// The angle that the player has chosen for it, if any.
pub var chosen_angle: Angle? = none

// If all the pieces share one strand, none of them is an exception.
live exception_angle = if game.strands.size > 1 { game.stubborn_strand?.middle() } else { none }

pub live start = @chosen_angle else @exception_angle else awkward_angle

// With no angle, it follows the exception. A batch that's over makes way for it.
pub fn follow(wanted: Angle?) {
  @chosen_angle = wanted
  if not batches.is_riding { batches.clear_away() }
}

pub fn forget_angle() { @chosen_angle = none }
