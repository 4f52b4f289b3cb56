// The card that describes the chocolate to be packed.
import browser
import ../game
import ../paint/chocolate { Sprite }
import ../paint/ink
import ../paint/portrait

pub view Order() {
  <section class="order">
    <canvas
      key={game.piece.shape}
      role="img"
      aria-label="{game.kind.title}, with {game.piece.sides().size.with_noun("flat side", "flat sides")}"
      on.mount={paint(element)}
    ></canvas>
    <div>
      <h2>{game.kind.title}</h2>
      <p>{game.kind.blurb}</p>
    </div>
  </section>
}

fn paint(canvas: HTMLCanvasElement) {
  pen = ink.fresh_pen(canvas, portrait.size, portrait.size) else return
  portrait.paint(pen, Sprite(game.kind, game.piece.shape), game.piece)
}
