// A hint for someone who's stuck, and a way to start over.
import icons { Icon }
import ../rules/solver { Hint }
import ../state/building
import ../state/game
import ../words

pub view Tools() {
  var hint: Hint? = none

  // A hint is only good for the line that it was asked about.
  task forget_hint {
    restart on game.piece.shape, game.built

    @hint = none
  }

  <section class="tools" tabindex="-1">
    <button
      disabled={game.stubborn_strand is none or game.par is none}
      on.click={@hint = solver.hint(game.piece, game.built)}
    >
      <Icon name={icons.lightbulb}/>
      "Hint"
    </button>
    <button disabled={game.built.fences().is_empty()} on.click={building.clear_belt()}>
      <Icon name={icons.eraser}/>
      "Clear"
    </button>
    <div class="hint" role="status">
      if @hint is some(hint) {
        <p>{words.advice(hint)}</p>
        <button class="small" on.click={building.set_fence(hint.station, hint.fence)}>
          "Do it"
        </button>
      }
    </div>
  </section>
}
