// The braid, and the words that go with it.
import browser
import icons { Icon }
import ../paint/chocolate { Sprite }
import ../paint/diagram { Diagram }
import ../paint/ink
import ../rules/angle
import ../rules/braid
import ../scene/floor
import ../scene/plait
import ../state/game
import ../state/trial
import ../words
import ./planning
import ./slider { Slider }

pub view Braid() {
  task repaint {
    restart on game.kind, game.piece.shape, planning.braided, trial.start

    await next_draw()
    canvas = document.element("canvas#braid")
    pen = ink.fresh_pen(canvas, floor.width, plait.height) else return
    sprite = Sprite(game.kind, game.piece.shape)
    Diagram(sprite, game.piece, planning.braided, planning.strands).paint(pen, trial.start)
  }

  <canvas id="braid" role="img" aria-label={words.merging(planning.strands)}></canvas>
}

// It keeps its room while a chart is open, so that the columns don't move under the pointer.
pub view PreviewNote() {
  if planning.charted is not none {
    <p class="preview" role="status">
      if planning.preview is some(shown) {
        <strong>"Preview: {words.setting(shown.setting)} at station {shown.station + 1}"</strong>
      } else {
        "Point at a column to try it, or press to build."
      }
    </p>
  }
}

pub view Exception() {
  <p class="exception" role="status">
    if planning.braided.fences().is_empty() {
      <strong>"With no fences, pieces arrive just as they fell."</strong>
      " Each thread below is a way that a piece can be dropped."
    } else if braid.stubborn(planning.strands) is some(strand) {
      if braid.ropes(planning.strands, strand.passages.size - 1).size == 1 {
        <strong class="bad">"All alike, but not facing forward."</strong>
        " Every piece arrives {words.error(game.piece, strand)} off."
      } else {
        <strong class="bad">"The stubborn exception: "</strong>
        {words.story(game.piece, strand)}
      }
    } else {
      <strong class="good">"No exceptions."</strong>
      " All 360 starting angles arrive ready for the box."
    }
  </p>
}

pub view TrialAngle() {
  live degrees = angle.signed(trial.start)

  <div class="station trial">
    <span>"Trial piece at {words.degrees(@degrees)}"</span>
    <button
      class="ghost small icon"
      aria-label="Follow the exception"
      data-tip="Follow the exception"
      disabled={trial.chosen_angle is none}
      on.click={trial.follow(none)}
    >
      <Icon name={icons.crosshair}/>
    </button>
    <Slider
      aria-label="Trial piece's angle"
      min="-180"
      max="179"
      now={@degrees}
      on.slide={trial.follow(angle.wrap(value))}
    />
  </div>
}
