// The dialog in which the player shapes a chocolate of their own.
import browser
import widgets/dialog
import ../paint/ink
import ../paint/worktop
import ../rules/mold { Mold, furthest_shift }
import ../rules/piece { Piece }
import ../rules/solver
import ../scene/handles { Handle }
import ../scene/vector { Vector, at, toward }
import ../state/building
import ../state/game
import ../state/stars
import ../words
import ./slider { Slider }

// A handle that's being held, and where it has been pulled to.
data Drag { handle: Handle, point: Vector }

fn pulled_by(take shown: Mold, drags: Map<Int, Drag>) -> Mold {
  for _, drag in drags { shown = handles.pulled(shown, drag.handle, drag.point) }
  shown
}

pub view Kitchen(on.close) {
  // Each pointer's drag. It isn't saved until it's let go, so it can be taken back.
  var drags = Map<Int, Drag>()
  live shown = pulled_by(game.own_mold, @drags)
  live piece = Piece(@shown.shape())

  <dialog.Dialog
    class="kitchen"
    aria-label="The test kitchen"
    on.close={if @drags.is_empty() { on.close() } else { @drags.clear() }}
  >
    <h2>"The test kitchen"</h2>
    <p>"Drag the corners and the gold balance point, or use the sliders."</p>
    <div class="counter">
      <Worktop shown={@shown} drags={edit @drags}/><Sliders shown={@shown}/>
    </div>
    <footer>
      <p role="status">
        "It has {words.ways_to_rest(@piece)}. {words.prospects(@piece, solver.par(@piece))}"
      </p>
      <button disabled={not stars.can_go_back} on.click={stars.go_back_to_starred()}>
        "Back to my starred shape"
      </button>
      <button class="primary" on.click={on.close()}>"Done"</button>
    </footer>
  </dialog.Dialog>
}

view Worktop(shown: Mold, edit drags: Map<Int, Drag>) {
  task repaint {
    restart on shown

    await next_draw()
    pen = ink.fresh_pen(document.element("canvas#worktop"), worktop.size, worktop.size) else return
    worktop.paint(pen, shown)
  }

  fn press(event: PointerEvent) {
    if event.button != 0 { return }
    handle = handles.near(shown, point_of(event)) else return
    @drags[event.id] = Drag { handle, point: handles.position(shown, handle) }
  }

  <canvas
    id="worktop"
    role="img"
    aria-label="Your chocolate"
    on.pointerdown={press(event)}
    on.pointermove={if edit @drags.get(event.id) is some(drag) { drag.point = point_of(event) }}
    on.pointerup={
      if @drags.swap_remove(event.id) is some(drag) { building.reshape(drag.handle, drag.point) }
    }
    on.pointercancel={_ = @drags.swap_remove(event.id)}
  ></canvas>
}

fn point_of(event: PointerEvent) -> Vector {
  worktop.to_shape_units(at(event.x, event.y) * (worktop.size / event.width))
}

view Sliders(shown: Mold) {
  live balance = handles.position(shown, :balance)

  <div class="sliders">
    for spoke in 0..mold.spoke_count {
      <Measure
        name="Corner {spoke + 1}"
        low={mold.shortest}
        high={mold.longest}
        now={shown.lengths[spoke]}
        on.slide={building.reshape(:corner(spoke), toward(mold.direction(spoke)) * value)}
      />
    }
    <Measure
      name="Balance across"
      low={-furthest_shift}
      high={furthest_shift}
      now={shown.across}
      on.slide={building.reshape(:balance, at(value, @balance.y))}
    />
    <Measure
      name="Balance down"
      low={-furthest_shift}
      high={furthest_shift}
      now={shown.down}
      on.slide={building.reshape(:balance, at(@balance.x, value))}
    />
  </div>
}

view Measure(name: Str, low: Int, high: Int, now: Int, on.slide: F64) {
  <label>
    {name}
    <span class="reading" aria-hidden="true">"{now}"</span>
    <Slider aria-label={name} min={low} max={high} now={now} on.slide={on.slide(F64(value))}/>
  </label>
}
