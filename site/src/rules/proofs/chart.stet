// Why a chart is true of all 360 starting angles, though it follows just one piece for each row.
part of chart

// Whether one of the first `count` rows has pieces, and sends them to this side.
spec fn reaches(rows: [Row], cells: [Cell], count: Int, side: Side) -> Bool {
  any number, row in rows {
    number < count and row.angle_count > 0 and cells.get(number)?.side == side
  }
}

spec fn packed_of(piece: Piece, previous: Fence?, row: Row, setting: Fence, later: [Fence]) -> Int {
  if cell(piece, previous, row.side, setting, later).is_packed { row.angle_count } else { 0 }
}

// The row that a starting angle belongs to.
spec fn row_of(piece: Piece, earlier: [Fence], setting: Fence, start: Angle) -> Side {
  claim piece.rests_on(result)

  ride.passages(piece, earlier, start).last()?.side else setting.pass(piece, start).side
}

proof fn rides_begin_alike(piece: Piece, first: [Fence], second: [Fence], start: Angle) {
  require first.size + second.size <= station_count
  claim every at in 0..first.size {
    ride.passages(piece, first + second, start)[at] == ride.passages(piece, first, start)[at]
  }
}

// Whether a piece that's dropped at this angle does what its row's cell says.
spec fn follows(
  piece: Piece,
  earlier: [Fence],
  setting: Fence,
  later: [Fence],
  start: Angle,
) -> Bool {
  require earlier.size + later.size < station_count

  fences = earlier + [setting] + later
  passed = ride.passages(piece, fences, start)
  row_side = row_of(piece, earlier, setting, start)
  shown = cell(piece, earlier.last(), row_side, setting, later)
  passed.get(max(earlier.size - 1, 0))?.side == row_side
    and passed.get(earlier.size)?.side == shown.side
    and ride.is_packed(piece, fences, start) == shown.is_packed
}

proof fn follows_its_row(
  piece: Piece,
  earlier: [Fence],
  setting: Fence,
  later: [Fence],
  start: Angle,
) {
  require earlier.size + later.size < station_count
  claim follows(piece, earlier, setting, later, start)

  rides_begin_alike(piece, earlier, [setting] + later, start)
  cell_is_true(piece, earlier, setting, later, start)
}

// How many of the directions `from..to` settle on a side.
spec fn catchment(piece: Piece, side: Side, from: Int, to: Int) -> Int {
  require 0 <= from and to <= 721
  decreases to - from

  if to <= from {
    0
  } else {
    Int(piece.settle(angle.wrap(from)) == side) + catchment(piece, side, from + 1, to)
  }
}

proof fn catchment_grows(piece: Piece, side: Side, from: Int, to: Int) {
  require 0 <= from <= to <= 720
  claim catchment(piece, side, from, to + 1)
    == catchment(piece, side, from, to) + Int(piece.settle(angle.wrap(to)) == side)
  decreases to - from

  if from < to { catchment_grows(piece, side, from + 1, to) }
}

proof fn any_full_turn_will_do(piece: Piece, side: Side, from: Int) {
  require 0 <= from <= 360
  claim catchment(piece, side, from, from + 360) == catchment(piece, side, 0, 360)
  decreases from

  if from > 0 {
    any_full_turn_will_do(piece, side, from - 1)

    // Moving on a degree loses a direction at one end, and gains the same one at the other.
    catchment_grows(piece, side, from - 1, from + 359)
  }
}

// As the starting angle goes up, the direction that meets a fence goes down.
proof fn counts_both_ways(piece: Piece, side: Side, setting: Fence, count: Int) {
  require 0 <= count <= 360

  spec end = Int(setting.facing(0)) + 361
  claim every_angle[..count].count(start => piece.settle(start) == side)
    == catchment(piece, side, 0, count)
  claim every_angle[..count].count(start => setting.pass(piece, start).side == side)
    == catchment(piece, side, end - count, end)

  decreases count

  if count > 0 {
    counts_both_ways(piece, side, setting, count - 1)
    catchment_grows(piece, side, 0, count - 1)
    prove every_angle[count - 1] == count - 1
    prove setting.facing(count - 1) == angle.wrap(end - count)
  }
}

proof fn rows_are_counted(piece: Piece, earlier: [Fence], setting: Fence, side: Side) {
  claim every_angle.count(start => counted_side(piece, earlier, start) == side)
    == every_angle.count(start => row_of(piece, earlier, setting, start) == side)

  if earlier.is_empty() {
    counts_both_ways(piece, side, setting, 360)
    any_full_turn_will_do(piece, side, setting.facing(0) + 1)
  }
}

// Whether the row has the count of the starting angles that belong to it.
spec fn Row.is_counted(self, piece: Piece, earlier: [Fence], setting: Fence) -> Bool {
  @angle_count == every_angle.count(start => row_of(piece, earlier, setting, start) == @side)
}

proof fn every_row_is_counted(piece: Piece, earlier: [Fence], setting: Fence) {
  claim every row in rows_after(piece, earlier) { row.is_counted(piece, earlier, setting) }

  prove every row in rows_after(piece, earlier) { row.is_counted(piece, earlier, setting) } by {
    rows_are_counted(piece, earlier, setting, row.side)
  }
}

spec fn is_among(rows: [Row], count: Int, side: Side) -> Bool {
  any number, row in rows { number < count and row.side == side }
}

// No angle belongs to two rows, so the ticked rows' counts add up to the angles with a tick.
proof fn ticks_add_up(
  rows: [Row],
  starts: [Angle],
  side_of: fn(Angle) -> Side,
  is_ticked: fn(Side) -> Bool,
  count: Int,
) {
  require rows.all_distinct(row => row.side) and 0 <= count <= rows.size
  require every row in rows {
    row.angle_count == starts.count(start => side_of(start) == row.side)
  }

  claim rows[..count].sum(row => if is_ticked(row.side) { row.angle_count } else { 0 })
    == starts.count(start => is_among(rows, count, side_of(start)) and is_ticked(side_of(start)))
  decreases count

  if count > 0 { ticks_add_up(rows, starts, side_of, is_ticked, count - 1) }
}

// Whether the rows are counted, and every starting angle has a row and does what its cell says.
spec fn are_followed(
  piece: Piece,
  earlier: [Fence],
  setting: Fence,
  later: [Fence],
  rows: [Row],
) -> Bool {
  require earlier.size + later.size < station_count

  rows.all_distinct(row => row.side)
    and (every row in rows { row.is_counted(piece, earlier, setting) })
    and every start in every_angle {
      follows(piece, earlier, setting, later, start)
        and is_among(rows, rows.size, row_of(piece, earlier, setting, start))
    }
}

proof fn rows_are_followed(piece: Piece, earlier: [Fence], setting: Fence, later: [Fence]) {
  require earlier.size + later.size < station_count

  spec rows = rows_after(piece, earlier)
  claim are_followed(piece, earlier, setting, later, rows)

  every_row_is_counted(piece, earlier, setting)
  prove every start in every_angle { follows(piece, earlier, setting, later, start) } by {
    follows_its_row(piece, earlier, setting, later, start)
  }

  prove every side in piece.sides() { is_among(rows, rows.size, side) }
}

proof fn packed_is_true(
  piece: Piece,
  earlier: [Fence],
  setting: Fence,
  later: [Fence],
  rows: [Row],
) {
  require earlier.size + later.size < station_count
  require are_followed(piece, earlier, setting, later, rows)
  claim rows.sum(row => packed_of(piece, earlier.last(), row, setting, later))
    == every_angle.count(start => ride.is_packed(piece, earlier + [setting] + later, start))

  ticks_add_up(
    rows,
    every_angle,
    start => row_of(piece, earlier, setting, start),
    side => cell(piece, earlier.last(), side, setting, later).is_packed,
    rows.size,
  )
}

proof fn rope_is_true(
  piece: Piece,
  earlier: [Fence],
  setting: Fence,
  later: [Fence],
  rows: [Row],
  side: Side,
) {
  require earlier.size + later.size < station_count
  require are_followed(piece, earlier, setting, later, rows)

  spec cells = rows.map(row => cell(piece, earlier.last(), row.side, setting, later))
  claim reaches(rows, cells, rows.size, side)
    == is_used(piece, earlier + [setting] + later, earlier.size, side)

  prove every row in rows {
    (row.angle_count > 0)
      == any start in every_angle { row_of(piece, earlier, setting, start) == row.side }
  } by {
    count_range(every_angle, start => row_of(piece, earlier, setting, start) == row.side)
  }
}

proof fn row_is_true(
  piece: Piece,
  earlier: [Fence],
  setting: Fence,
  later: [Fence],
  rows: [Row],
  row: Row,
) {
  require earlier.size + later.size < station_count
  require are_followed(piece, earlier, setting, later, rows)
    and row.is_counted(piece, earlier, setting)
  claim row.is_true(piece, earlier + [setting] + later, max(earlier.size - 1, 0))
}

proof fn column_is_true(piece: Piece, earlier: [Fence], setting: Fence, later: [Fence]) {
  require earlier.size + later.size < station_count

  spec rows = rows_after(piece, earlier)
  spec fences = earlier + [setting] + later
  spec made = column(piece, rows, earlier.last(), setting, later)
  claim made.is_true(piece, rows, fences, earlier.size)

  rows_are_followed(piece, earlier, setting, later)
  packed_is_true(piece, earlier, setting, later, rows)
  prove every side in piece.sides() {
    reaches(rows, made.cells, rows.size, side) == is_used(piece, fences, earlier.size, side)
  } by {
    rope_is_true(piece, earlier, setting, later, rows, side)
  }

  count_same(
    piece.sides(),
    side => reaches(rows, made.cells, rows.size, side),
    side => is_used(piece, fences, earlier.size, side),
  )

  spec row_fence = max(earlier.size - 1, 0)
  prove every row in rows { row.is_true(piece, fences, row_fence) } by {
    row_is_true(piece, earlier, setting, later, rows, row)
  }
}
