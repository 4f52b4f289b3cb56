// The row of chocolates to choose from.
import browser
import icons { Icon }
import widgets/tabs
import ../paint/chocolate { Sprite }
import ../paint/ink
import ../rules/assortment { Kind }
import ../rules/shape { Shape }
import ../scene/route { Pose }
import ../scene/vector { at }
import ../state/game
import ../state/stars

pub view Picker() {
  <tabs.Tabs
    id="kinds"
    class="picker"
    aria-label="Chocolates"
    items={Kind.all}
    selected={game.kind}
    on.select={game.choose(value)}
  >
    view label(kind) {
      outline = kind.shape(own_mold: game.own_mold)
      <canvas
        key={outline}
        aria-hidden="true"
        on.mount={paint_thumbnail(element, kind, outline)}
      ></canvas>
      <span>{kind.title}</span>
      if stars.medal(kind) is some(medal) {
        <span
          class="medal"
          class.gold={medal == :gold}
          role="img"
          aria-label={if medal == :gold { "Gold star" } else { "Silver star" }}
        >
          <Icon name={icons.star}/>
        </span>
      }
    }
  </tabs.Tabs>
}

fn paint_thumbnail(canvas: HTMLCanvasElement, kind: Kind, outline: Shape) {
  pen = ink.fresh_pen(canvas, 40.0, 40.0) else return
  ink.disc(pen, at(20.0, 20.0), 20.0, ink.cream)
  Sprite(kind, outline).paint(pen, Pose { position: at(20.0, 20.0), heading: 0.0 }, zoom: 0.58)
}
