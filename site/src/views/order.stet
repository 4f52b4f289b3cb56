// The card that describes the chocolate to be packed.
import browser
import ../paint/chocolate { Sprite }
import ../paint/ink
import ../paint/portrait
import ../state/game
import ../words
import ./kitchen { Kitchen }

pub view Order() {
  var is_reshaping = false

  <section class="order">
    <canvas
      key={game.piece.shape}
      role="img"
      aria-label="{game.kind.title}, with {words.ways_to_rest(game.piece)}"
      on.mount={paint(element)}
    ></canvas>
    <div>
      <header>
        <h2>{game.kind.title}</h2>
        if game.par is some(par) { <span class="badge">"Par: {words.fence_count(par)}"</span> }
      </header>
      <p>
        {if game.par is none { words.prospects(game.piece, none) } else { game.kind.blurb }}
      </p>
      if game.kind == :homemade {
        <button class="small" on.click={@is_reshaping = true}>"Reshape it"</button>
      }
    </div>
  </section>
  if @is_reshaping { <Kitchen on.close={@is_reshaping = false}/> }
}

fn paint(canvas: HTMLCanvasElement) {
  pen = ink.fresh_pen(canvas, portrait.size, portrait.size) else return
  portrait.paint(pen, Sprite(game.kind, game.piece.shape), game.piece)
}
