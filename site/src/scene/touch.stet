// Telling a tap from a drag or a scroll, which a finger doesn't show until it moves or lifts.
import ./vector { Vector }

// In the screen's pixels. A browser has begun to scroll by then, if it's going to.
const wobble = 16.0

// The way that a finger set off. It stays so, wherever the finger goes next.
pub type Course = still | sideways | scrolling

pub data Touch { start: Vector, course: Course = :still }

pub fn Touch.move_to(edit self, point: Vector) {
  claim old @course == :still or @course == old @course

  step = point - @start
  if @course != :still or step.length() < wobble { return }
  @course = if step.x.abs() > step.y.abs() { :sideways } else { :scrolling }
}
