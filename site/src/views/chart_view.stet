// The chart of what each setting of one station would do.
import browser
import icons { Icon }
import page
import ../dyes
import ../rules/chart { Chart, Column, Row }
import ../rules/fence { Fence }
import ../rules/line { Station }
import ../state/game
import ../words
import ./planning

pub view ChartButton(station: Station) {
  <button
    id="open-chart-{station}"
    class="ghost small open-chart"
    aria-label="Chart for station {station + 1}"
    aria-expanded={planning.charted == station}
    on.click={planning.toggle(station)}
  >
    <Icon name={icons.table_2}/>
    "Chart"
  </button>
}

pub view OpenChart() {
  if planning.charted is some(station) { <StationChart key={station} station={station}/> }
}

view StationChart(station: Station) {
  live shown = Chart(game.piece, game.built, station)

  // A chart that's in view stays so when it gains rows.
  task keep_in_view {
    restart on @shown.rows.size

    box = page.rect("#chart") else return
    if box.y + box.height <= F64(Window.size().1) + 1.0 { Window.scroll_into_view("chart") }
  }

  <section
    id="chart"
    class="chart"
    tabindex="-1"
    aria-labelledby="chart-title"
    autofocus
    on.mount={await bring_into_view()}
    on.keydown={planning.press_key(event)}
  >
    <header>
      <h3 id="chart-title">"What each slant would do at station {station + 1}"</h3>
      <p>{words.chart_key(game.built, station)}</p>
    </header>
    <div class="grid">
      <table aria-labelledby="chart-title">
        <thead>
          <tr>
            <th scope="col" class="stub">"Side " <small>"angles"</small></th>
            for place, column in @shown.columns key place {
              <Heading place={place} setting={column.setting}/>
            }
          </tr>
        </thead>
        <tbody>
          for number, row in @shown.rows key number {
            <SideRow row={row} number={number} columns={@shown.columns}/>
          }
        </tbody>
        <tfoot>
          <tr class="ropes">
            <th scope="row" class="stub">"Ropes"</th>
            for place, column in @shown.columns key place {
              <Slot place={place}>"{column.rope_count}"</Slot>
            }
          </tr>
          <tr class="packed">
            <th scope="row" class="stub">"Packed"</th>
            for place, column in @shown.columns key place {
              <Slot place={place}>
                if column.packed_angles == 360 {
                  <strong>"360"</strong>
                } else {
                  "{column.packed_angles}"
                }
              </Slot>
            }
          </tr>
        </tfoot>
      </table>
    </div>
  </section>
}

// The braid is just above the chart, so it stays in view too. A chart that's too wide for the
// screen starts at the present setting.
fn bring_into_view() {
  await next_draw()
  if planning.present is some(place) { Window.scroll_into_view("column-{place}") }
  Window.scroll_into_view("chart")
}

// A pointer can press any cell of a column. The keyboard and screen readers have its heading.
view Heading(place: Size, setting: Fence) {
  <th scope="col" class={marks(place)}>
    <Target place={place}>
      <button
        id="column-{place}"
        class="plain"
        tabindex={if place == planning.tab_stop { 0 } else { -1 }}
        aria-current={place == planning.present}
        on.focus={planning.focus(place)}
        on.blur={planning.blur()}
      >
        "{setting.slant}° "
        <small>{setting.steer.name}</small>
      </button>
    </Target>
  </th>
}

view SideRow(row: Row, number: Int, columns: List<Column>) {
  <tr class.dimmed={row.angle_count == 0}>
    <th scope="row" class="stub">
      "{words.side_name(game.piece, row.side)} "
      <small>"{row.angle_count}" <span class="sr-only">" angles"</span></small>
    </th>
    for place, column in columns key place {
      cell = column.cells[number]
      <Slot
        place={place}
        class.band-start={place == 0 or columns[place - 1].cells[number].side != cell.side}
        style.--dye={dyes.of_side(game.piece, cell.side)}
      >
        {words.side_name(game.piece, cell.side)}
        if cell.is_packed {
          <Icon name={icons.check}/><span class="sr-only">" packed"</span>
        }
      </Slot>
    }
  </tr>
}

view Slot(place: Size, children: view(), ...Target) {
  <td class={marks(place)}><Target place={place} ...>children()</Target></td>
}

// The classes of every cell in a column.
fn marks(place: Size) -> Literal? {
  match (place == planning.present, place == planning.previewed) {
    (true, true) => "present previewed"
    (true, false) => "present"
    (false, true) => "previewed"
    (false, false) => none
  }
}

// It fills a cell. Pointing at it previews the column, and pressing it builds that.
view Target(place: Size, children: view(), ...div) {
  <div
    role="presentation"
    on.pointermove={planning.point_at(place)}
    on.pointerleave={planning.point_away()}
    on.click={planning.choose(place)}
    ...
  >
    children()
  </div>
}
