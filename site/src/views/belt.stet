// The moving picture of the belt.
import browser
import page
import ../paint/chocolate { Sprite }
import ../paint/factory { Factory }
import ../paint/ink
import ../scene/floor
import ../scene/route { Route }
import ../state/batches
import ../state/game
import ../state/trial
import ../taps
import ../words
import ./grip

// In the floor's units a second.
const trial_speed = 170.0

live trial_route = Route(game.piece, game.built, trial.start)

// A belt that's too wide for the screen would cut off an instruction that's painted on it, so then
// the style sheet shows this paragraph in its place.
pub view Belt() {
  task show_the_hopper {
    restart on game.kind

    await next_draw()
    document.element("div.bench").scroll_left = 0.0
  }

  <p class="instruction">{words.instruction}</p>

  // A tap on the belt sends no click, since a new fence can move a button under the finger.
  <canvas
    class="belt"
    class.in-reach={grip.is_in_reach}
    class.held={grip.is_held}
    role="img"
    aria-label="The belt, with {words.fence_count(game.built.fences().size)}"
    on.pointerdown={grip.press(event)}
    on.pointermove={grip.move(event)}
    on.pointerup={grip.release(event)}
    on.pointercancel={grip.cancel()}
    on.touchmove={if grip.is_held { event.prevent_default() }}
    on.touchend={event.prevent_default()}
    on.mount={await animate(element)}
  ></canvas>
}

fn is_too_wide() -> Bool {
  bench = document.element("div.bench")
  bench.scroll_width > bench.client_width
}

// Scrolls just once, so that the player is then free to look elsewhere.
pub action show_the_box() {
  restart if running

  before = page.rect("canvas.belt")

  // The card above the belt may be about to change its height.
  await next_draw()
  if is_too_wide() {
    document.element("canvas.belt").scroll_into_view(block: :nearest, inline: :end)
  }

  if page.rect("canvas.belt") != before { taps.note_jump() }
}

fn animate(canvas: HTMLCanvasElement) {
  var travel = 75.0
  var last_frame = await Window.next_frame()
  loop {
    paint(canvas, travel)
    now = await Window.next_frame()
    if not Window.matches_media("(prefers-reduced-motion: reduce)") {
      travel = (travel + trial_speed * (now - last_frame) / 1000.0).floor_mod(@trial_route.length())
    }

    last_frame = now
  }
}

fn paint(canvas: HTMLCanvasElement, travel: F64) {
  pen = ink.fresh_pen(canvas, floor.width, floor.height) else return
  sprite = Sprite(game.kind, game.piece.shape)
  picture = Factory { sprite, pocket: game.pocket, built: game.built }
  match batches.latest {
    :on_belt(moving) => picture.paint_run(pen, moving)
    else => picture.paint_trial(pen, @trial_route, travel, not is_too_wide())
  }
}
