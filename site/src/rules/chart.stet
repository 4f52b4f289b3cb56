// What every setting of one station would do, with the rest of the line as it stands.
import ./angle { Angle, every_angle }
import ./fence { Fence }
import ./line { Line, Station, station_count }
import ./piece { Piece, Side }
import ./ride

part proofs/chart

// The columns run from the steepest up, through the shallowest, to the steepest down.
pub const column_settings: List<Fence> = fence.settings.sorted_by(setting => setting.degrees())

// The pieces that leave the nearest earlier fence on one side. With no earlier fence, they're those
// that settle on that side here.
pub data Row { side: Side, angle_count: Int }

// The side that a row's pieces would settle on here, and whether they'd end up in the box.
pub data Cell { side: Side, is_packed: Bool }

// It has a cell for each row.
pub data Column { setting: Fence, cells: List<Cell>, rope_count: Int, packed_angles: Int }

pub data Chart { rows: List<Row>, columns: List<Column> }

pub fn Chart.new(piece: Piece, built: Line, station: Station) -> Chart {
  claim result.rows.map(row => row.side) == piece.sides()
  claim result.columns.map(it => it.setting) == column_settings

  // Each column says just what would happen if its fence were built.
  spec here = built.fences_before(station).size
  claim every shown in result.columns {
    shown.is_true(piece, result.rows, built.with_fence(station, shown.setting).fences(), here)
  }

  (earlier, later) = (built.fences_before(station), built.fences_after(station))
  rows = rows_after(piece, earlier)
  columns = column_settings.map(setting => column(piece, rows, earlier.last(), setting, later))
  prove every shown in columns {
    shown.is_true(piece, rows, built.with_fence(station, shown.setting).fences(), here)
  } by {
    line.goes_between(built, station, shown.setting)
    column_is_true(piece, earlier, shown.setting, later)
  }

  Chart { rows, columns }
}

// Whether these are the figures of 360 real rides past `fences`, of which the column's is `here`.
spec fn Column.is_true(self, piece: Piece, rows: [Row], fences: [Fence], here: Int) -> Bool {
  row_fence = max(here - 1, 0)
  @cells.size == rows.size
    and (every number, row in rows {
      every start in every_angle {
        if settles_on(piece, fences, start, row_fence, row.side) {
          settles_on(piece, fences, start, here, @cells[number].side)
            and @cells[number].is_packed == ride.is_packed(piece, fences, start)
        }
      }
    })
    and (every row in rows { row.is_true(piece, fences, row_fence) })
    and @rope_count == piece.sides().count(side => is_used(piece, fences, here, side))
    and @packed_angles == every_angle.count(start => ride.is_packed(piece, fences, start))
}

spec fn Row.is_true(self, piece: Piece, fences: [Fence], at: Int) -> Bool {
  @angle_count == every_angle.count(start => settles_on(piece, fences, start, at, @side))
}

spec fn settles_on(piece: Piece, fences: [Fence], start: Angle, at: Int, side: Side) -> Bool {
  ride.passages(piece, fences, start).get(at)?.side == side
}

spec fn is_used(piece: Piece, fences: [Fence], at: Int, side: Side) -> Bool {
  any start in every_angle { settles_on(piece, fences, start, at, side) }
}

fn rows_after(piece: Piece, earlier: [Fence]) -> List<Row> {
  claim result.size == piece.sides().size
  claim every number, row in result { row.side == piece.sides()[number] }
  claim every row in result {
    row.angle_count == every_angle.count(start => counted_side(piece, earlier, start) == row.side)
  }

  sides = every_angle.map(start => counted_side(piece, earlier, start))
  piece.sides().map(side => Row { side, angle_count: sides.count(other => other == side) })
}

// A first fence meets each part of a piece from just one starting angle, whatever its setting.
fn counted_side(piece: Piece, earlier: [Fence], start: Angle) -> Side {
  ride.passages(piece, earlier, start).last()?.side else piece.settle(start)
}

fn column(piece: Piece, rows: [Row], previous: Fence?, setting: Fence, later: [Fence]) -> Column {
  claim result.setting == setting
  claim result.cells == rows.map(row => cell(piece, previous, row.side, setting, later))
  claim result.rope_count
    == piece.sides().count(side => reaches(rows, result.cells, rows.size, side))
  claim result.packed_angles == rows.sum(row => packed_of(piece, previous, row, setting, later))

  cells = rows.map(row => cell(piece, previous, row.side, setting, later))
  var reached = Set<Side>(), packed_angles = 0
  for number, row in rows {
    invariant every side: Side { reached.has(side) == reaches(rows, cells, number, side) }
    invariant packed_angles
      == rows[..number].sum(done => packed_of(piece, previous, done, setting, later))

    if row.angle_count > 0 { reached.add(cells[number].side) }
    if cells[number].is_packed { packed_angles += row.angle_count }
  }

  rope_count = piece.sides().count(side => reached.has(side))
  Column { setting, cells, rope_count, packed_angles }
}

fn cell(piece: Piece, previous: Fence?, row_side: Side, setting: Fence, later: [Fence]) -> Cell {
  side = match previous {
    some(left) => setting.pass(piece, left.steer.release(row_side)).side
    none => row_side
  }

  Cell { side, is_packed: ride.is_packed(piece, later, setting.steer.release(side)) }
}

// Of the earlier fences, a cell depends only on the nearest. So a row with no angles is true of any
// piece that a change further back would steer there.
pub proof fn cell_is_true(
  piece: Piece,
  earlier: [Fence],
  setting: Fence,
  later: [Fence],
  start: Angle,
) {
  require earlier.size + later.size < station_count

  spec fences = earlier + [setting] + later
  spec passed = ride.passages(piece, fences, start)
  claim cell(piece, earlier.last(), passed[max(earlier.size - 1, 0)].side, setting, later)
    == Cell { side: passed[earlier.size].side, is_packed: ride.is_packed(piece, fences, start) }

  rides_begin_alike(piece, earlier, [setting] + later, start)
  ride.one_after_another(piece, earlier, [setting] + later, start)
  prove passed[earlier.size] == setting.pass(piece, ride.arrival(piece, earlier, start))
}

pub proof fn no_column_is_missing() {
  claim every setting: Fence { column_settings.has(setting) }
}
