// What every setting of one station would do, with the rest of the line as it stands.
import ./angle { Angle, every_angle }
import ./fence { Fence }
import ./line { Line, Station }
import ./piece { Piece, Side }
import ./ride

// From the steepest up, through the shallowest, to the steepest down.
pub const settings: List<Fence> = fence.settings.sorted_by(setting => setting.degrees())

// The pieces that leave the nearest earlier fence on one side. With no earlier fence, they're those
// that settle on that side here.
pub data Row { side: Side, angle_count: Int }

// The side that a row's pieces would settle on here, and whether they'd end up in the box.
pub data Cell { side: Side, is_packed: Bool }

// It has a cell for each row.
pub data Column { setting: Fence, cells: List<Cell>, rope_count: Int, packed_angles: Int }

pub data Chart { rows: List<Row>, columns: List<Column> }

pub fn Chart.new(piece: Piece, built: Line, station: Station) -> Chart {
  (earlier, later) = (built.fences_before(station), built.fences_after(station))
  rows = rows_after(piece, earlier)
  columns = settings.map(setting => column(piece, rows, earlier.last(), setting, later))
  Chart { rows, columns }
}

fn rows_after(piece: Piece, earlier: [Fence]) -> List<Row> {
  sides = every_angle.map(start => {
    // A first fence meets each part of a piece from just one starting angle, whatever its setting.
    ride.passages(piece, earlier, start).last()?.side else piece.settle(start)
  })

  piece.sides().map(side => Row { side, angle_count: sides.count(other => other == side) })
}

fn column(piece: Piece, rows: [Row], previous: Fence?, setting: Fence, later: [Fence]) -> Column {
  cells = rows.map(row => cell(piece, previous, row.side, setting, later))
  var reached = Set<Side>(), packed_angles = 0
  for number, row in rows {
    if row.angle_count > 0 { reached.add(cells[number].side) }
    if cells[number].is_packed { packed_angles += row.angle_count }
  }

  Column { setting, cells, rope_count: reached.size, packed_angles }
}

fn cell(piece: Piece, previous: Fence?, row_side: Side, setting: Fence, later: [Fence]) -> Cell {
  side = match previous {
    some(left) => setting.pass(piece, left.steer.release(row_side)).side
    none => row_side
  }

  Cell { side, is_packed: ride.is_packed(piece, later, setting.steer.release(side)) }
}
