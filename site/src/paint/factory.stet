// The whole factory floor, at one moment.
import browser
import ../rules/line { Line }
import ../scene/route { Route }
import ./chocolate { Sprite }
import ./conveyor
import ./ink { Pen }

// One trial piece rides over and over, and leaves a trail, so that each change can be seen at once.
pub fn paint_trial(pen: Pen, sprite: Sprite, built: Line, trial: Route, travel: F64) {
  conveyor.paint_belt(pen, travel)
  ink.dashes(pen, trial.positions(), "#4d8273", 1.5)
  var ghost = 75.0
  while ghost < trial.length() - 25.0 {
    sprite.paint_flat(pen, trial.pose_at(ghost), "rgb(30 70 58 / 0.17)")
    ghost += 75.0
  }

  conveyor.paint_stations(pen, built)
  pen.global_alpha = ((trial.length() - travel) / 30.0).clamp(0.0, 1.0)
  sprite.paint(pen, trial.pose_at(travel))
  pen.global_alpha = 1
  conveyor.paint_hopper(pen, built)
}
