// The braid, and the words that go with it.
import browser
import icons { Icon }
import ../game
import ../paint/chocolate { Sprite }
import ../paint/diagram { Diagram }
import ../paint/ink
import ../rules/angle
import ../rules/braid
import ../scene/floor
import ../scene/plait
import ../words

pub view Braid() {
  task repaint {
    restart on game.kind, game.piece.shape, game.built, game.trial_start

    await next_draw()
    canvas = document.element("canvas#braid")
    pen = ink.fresh_pen(canvas, floor.width, plait.height) else return
    sprite = Sprite(game.kind, game.piece.shape)
    Diagram(sprite, game.piece, game.built, game.strands).paint(pen, game.trial_start)
  }

  <canvas id="braid" role="img" aria-label={words.merging(game.strands)}></canvas>
}

pub view Exception() {
  <p class="exception" role="status">
    if game.built.fences().is_empty() {
      <strong>"With no fences, pieces arrive just as they fell."</strong>
      " Each thread below is a way that a piece can be dropped."
    } else if game.stubborn is some(strand) {
      if braid.ropes(game.strands, strand.passages.size - 1).size == 1 {
        <strong class="bad">"All alike, but not facing forward."</strong>
        " Every piece arrives {words.error(game.piece, strand)} off."
      } else {
        <strong class="bad">"The stubborn exception: "</strong>
        {words.story(game.piece, strand)}
      }
    } else {
      <strong class="good">"No exceptions."</strong>
      " All 360 starting angles arrive ready for the box."
    }
  </p>
}

pub view TrialAngle() {
  live degrees = angle.signed(game.trial_start)

  <div class="station trial">
    <span>"Trial piece at {words.degrees(@degrees)}"</span>
    <button
      class="ghost small icon"
      aria-label="Follow the exception"
      data-tip="Follow the exception"
      disabled={game.followed is none}
      on.click={game.follow(none)}
    >
      <Icon name={icons.crosshair}/>
    </button>
    <input
      type="range"
      aria-label="Trial piece's angle"
      min="-180"
      max="179"
      value={@degrees}
      on.input={game.follow(angle.wrap(value))}
    />
  </div>
}
