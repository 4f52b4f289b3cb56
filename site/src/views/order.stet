// The card that describes the chocolate to be packed.
import browser
import ../game
import ../paint/chocolate { Sprite }
import ../paint/ink
import ../paint/portrait
import ../words

pub view Order() {
  <section class="order">
    <canvas
      key={game.piece.shape}
      role="img"
      aria-label="{game.kind.title}, with {game.piece.sides().size.with_noun("flat side", "flat sides")}"
      on.mount={paint(element)}
    ></canvas>
    <div>
      <header>
        <h2>{game.kind.title}</h2>
        if game.par is some(par) { <span class="badge">"Par: {words.fence_count(par)}"</span> }
      </header>
      <p>{game.kind.blurb}</p>
    </div>
  </section>
}

fn paint(canvas: HTMLCanvasElement) {
  pen = ink.fresh_pen(canvas, portrait.size, portrait.size) else return
  portrait.paint(pen, Sprite(game.kind, game.piece.shape), game.piece)
}
