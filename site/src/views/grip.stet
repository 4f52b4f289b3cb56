// Adding a fence on the belt, and turning one by dragging it.
import ../rules/assortment { Kind }
import ../rules/fence { Fence }
import ../rules/line { Station }
import ../scene/aiming
import ../scene/floor
import ../scene/vector { Vector, at }
import ../state/building
import ../state/game
import ../taps

// The pivot is kept from the press, since it may slide along its gantry as the fence turns.
data Grip { pointer: Int, kind: Kind, station: Station, pivot: Vector, before: Fence? }

// The + that a finger has landed on.
data Plus { kind: Kind, station: Station }

var grip: Grip? = none
live finger = taps.finger<Plus>(on.tap: tap_plus(value))
pub var is_in_reach = false
pub live is_held = @grip is not none

fn point_of(event: PointerEvent) -> Vector { at(event.x, event.y) * (floor.width / event.width) }

pub fn press(event: PointerEvent) {
  if event.button != 0 or @is_held { return }
  station = aiming.station_near(game.built, point_of(event)) else return
  (pivot, before) = (floor.pivot(game.built, station), game.built.stations[station])
  if before is none and taps.is_finger(event) {
    @finger.land(event)
    @finger.hold_back(Plus { kind: game.kind, station })
    return
  }

  @grip = Grip { pointer: event.id, kind: game.kind, station, pivot, before }
  if before is none { building.set_fence(station, fence.usual) }
}

pub fn move(event: PointerEvent) {
  @is_in_reach = aiming.station_near(game.built, point_of(event)) is not none
  @finger.follow(event)
  held = @grip else return
  if held.pointer != event.id or held.kind != game.kind { return }
  aimed = aiming.fence_through(held.pivot, point_of(event)) else return
  building.set_fence(held.station, aimed)
}

pub fn release(event: PointerEvent) {
  if @grip?.pointer == event.id { @grip = none }
  if @finger.pointer == event.id { @finger.lift() }
}

fn tap_plus(tapped: Plus) {
  if tapped.kind == game.kind and game.built.stations[tapped.station] is none {
    building.set_fence(tapped.station, fence.usual)
  }
}

// Puts back what was there before the press.
pub fn cancel() {
  @finger.forget()
  held = @grip.take() else return
  if held.kind == game.kind { building.set_fence(held.station, held.before) }
}
