// The chart of what each setting of one station would do.
import icons { Icon }
import ../game
import ../paint/diagram
import ../rules/chart { Chart, Column, Row }
import ../rules/line { Station }
import ../words
import ./planning

pub view ChartButton(station: Station) {
  <button
    id="open-chart-{station}"
    class="ghost small open-chart"
    aria-label="Chart for station {station + 1}"
    aria-expanded={planning.charted == station}
    on.click={planning.toggle(station)}
  >
    <Icon name={icons.table_2}/>
    "Chart"
  </button>
}

pub view OpenChart() {
  if planning.charted is some(station) { <StationChart key={station} station={station}/> }
}

view StationChart(station: Station) {
  live shown = Chart(game.piece, game.built, station)
  live present = chart.settings.find_where(setting => setting == game.built.stations[station])

  <section id="chart" class="chart" tabindex="-1" aria-labelledby="chart-title" autofocus>
    <header>
      <h3 id="chart-title">"What each slant would do at station {station + 1}"</h3>
      <p>{words.chart_key(game.built, station)}</p>
    </header>
    <div class="grid">
      <table aria-labelledby="chart-title">
        <thead>
          <tr>
            <th scope="col" class="stub">"Side " <small>"angles"</small></th>
            for place, column in @shown.columns key place {
              <th scope="col" class.present={place == @present} aria-current={place == @present}>
                "{column.setting.slant}° "
                <small>{column.setting.steer.name}</small>
              </th>
            }
          </tr>
        </thead>
        <tbody>
          for number, row in @shown.rows key number {
            <SideRow row={row} number={number} columns={@shown.columns} present={@present}/>
          }
        </tbody>
        <tfoot>
          <tr class="ropes">
            <th scope="row" class="stub">"Ropes"</th>
            for place, column in @shown.columns key place {
              <td class.present={place == @present}>"{column.rope_count}"</td>
            }
          </tr>
          <tr class="packed">
            <th scope="row" class="stub">"Packed"</th>
            for place, column in @shown.columns key place {
              <td class.present={place == @present}>
                if column.packed_angles == 360 {
                  <strong>"360"</strong>
                } else {
                  "{column.packed_angles}"
                }
              </td>
            }
          </tr>
        </tfoot>
      </table>
    </div>
  </section>
}

view SideRow(row: Row, number: Int, columns: List<Column>, present: Size?) {
  <tr class.dimmed={row.angle_count == 0}>
    <th scope="row" class="stub">
      "{words.side_name(game.piece, row.side)} "
      <small>"{row.angle_count}" <span class="sr-only">" angles"</span></small>
    </th>
    for place, column in columns key place {
      cell = column.cells[number]
      <td
        class.present={place == present}
        class.band-start={place == 0 or columns[place - 1].cells[number].side != cell.side}
        style.--dye={diagram.dye_of(game.piece, cell.side)}
      >
        {words.side_name(game.piece, cell.side)}
        if cell.is_packed {
          <Icon name={icons.check}/><span class="sr-only">" packed"</span>
        }
      </td>
    }
  </tr>
}
