// Telling a tap from a drag or a scroll, which a finger doesn't show until it moves or lifts.
import ./vector { Vector, at }

// In the screen's pixels. A browser has begun to scroll by then, if it's going to.
pub const wobble = 16.0

// The way that a finger set off. It stays so, wherever the finger goes next.
pub type Course = still | sideways | scrolling

pub data Touch { pointer: Int, start: Vector, course: Course = :still }

// A pen can scroll, as a finger does, and a mouse can't.
pub fn Touch.of(press: PointerEvent) -> Touch? {
  if not press.touch and not press.pen { return none }
  Touch { pointer: press.id, start: at(press.client_x, press.client_y) }
}

pub fn Touch.follow(edit self, move: PointerEvent) {
  claim old @course == :still or @course == old @course

  step = at(move.client_x, move.client_y) - @start
  if move.id != @pointer or @course != :still or step.length() < wobble { return }
  @course = if step.x.abs() > step.y.abs() { :sideways } else { :scrolling }
}
