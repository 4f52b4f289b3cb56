// The dialog in which the player shapes a chocolate of their own.
import browser
import widgets/dialog
import ../game
import ../paint/ink
import ../paint/worktop
import ../rules/mold { furthest_shift }
import ../scene/handles { Handle }
import ../scene/vector { Vector, at, toward }
import ../words

pub view Kitchen(on.close) {
  <dialog.Dialog class="kitchen" aria-label="The test kitchen" on.close={on.close()}>
    <h2>"The test kitchen"</h2>
    <p>"Drag the corners and the gold balance point, or use the sliders."</p>
    <div class="counter"><Worktop/><Sliders/></div>
    <footer>
      <p role="status">"It has {words.side_count(game.piece)}. {words.prospects(game.par)}"</p>
      <button class="primary" on.click={on.close()}>"Done"</button>
    </footer>
  </dialog.Dialog>
}

view Worktop() {
  // The handle that each pointer is holding.
  var held = Map<Int, Handle>()

  task repaint {
    restart on game.own_mold

    await next_draw()
    pen = ink.fresh_pen(document.element("canvas#worktop"), worktop.size, worktop.size) else return
    worktop.paint(pen, game.own_mold)
  }

  fn press(event: PointerEvent) {
    if event.button != 0 { return }
    if handles.near(game.own_mold, point_of(event)) is some(handle) { @held[event.id] = handle }
  }

  <canvas
    id="worktop"
    role="img"
    aria-label="Your chocolate"
    on.pointerdown={press(event)}
    on.pointermove={
      if @held.get(event.id) is some(handle) { game.reshape(handle, point_of(event)) }
    }
    on.pointerup={_ = @held.swap_remove(event.id)}
    on.pointercancel={_ = @held.swap_remove(event.id)}
  ></canvas>
}

fn point_of(event: PointerEvent) -> Vector {
  worktop.to_shape_units(at(event.x, event.y) * (worktop.size / event.width))
}

view Sliders() {
  live balance = handles.position(game.own_mold, :balance)

  <div class="sliders">
    for spoke in 0..mold.spoke_count {
      <Slider
        name="Corner {spoke + 1}"
        low={mold.shortest}
        high={mold.longest}
        now={game.own_mold.lengths[spoke]}
        on.slide={game.reshape(:corner(spoke), toward(mold.direction(spoke)) * value)}
      />
    }
    <Slider
      name="Balance across"
      low={-furthest_shift}
      high={furthest_shift}
      now={game.own_mold.across}
      on.slide={game.reshape(:balance, at(value, @balance.y))}
    />
    <Slider
      name="Balance down"
      low={-furthest_shift}
      high={furthest_shift}
      now={game.own_mold.down}
      on.slide={game.reshape(:balance, at(@balance.x, value))}
    />
  </div>
}

view Slider(name: Str, low: Int, high: Int, now: Int, on.slide: F64) {
  <label>
    {name}<input type="range" min={low} max={high} value={now} on.input={on.slide(F64(value))}/>
  </label>
}
