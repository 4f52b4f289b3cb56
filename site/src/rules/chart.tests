import ../words
import ./assortment { Kind }
import ./braid
import ./mold { Mold }
import ./samples { down, random_mold, up }

data Sheet { piece: Piece, chart: Chart }

// Stations are numbered from 1 here, as they are on the page.
fn open(kind: Kind, fences: [Fence?], number: Int, own_mold: Mold = Mold {}) -> Sheet {
  var built = Line {}
  for station, held in fences { built.stations[station] = held }
  piece = Piece(kind.shape(own_mold: own_mold))
  Sheet { piece, chart: Chart(piece, built, number - 1) }
}

fn Sheet.counts(self) -> List<Int> { @chart.rows.map(row => row.angle_count) }

// A ticked cell is a capital, and the others are small.
fn Sheet.letter(self, of: Cell) -> Text {
  name = words.side_name(@piece, of.side)
  if of.is_packed { name } else { name.lower_ascii() }
}

// The up columns, a space, and the down columns.
fn Sheet.row(self, number: Int) -> Text {
  letters = @chart.columns.map(it => @letter(it.cells[number]))
  letters[..13].join("") + " " + letters[13..].join("")
}

// A column's letters, its ropes and its packed angles.
fn Sheet.under(self, setting: Fence) -> (Text, Int, Int) {
  found = @chart.columns.first_where(it => it.setting == setting) else panic("it has a column")
  (found.cells.map(it => @letter(it)).join(""), found.rope_count, found.packed_angles)
}

// The settings that pack this many angles, where up is negative.
fn Sheet.packing(self, angles: Int) -> List<Int> {
  @chart.columns.filter(it => it.packed_angles == angles).map(it => it.setting.degrees())
}

fn slants(first: Int, last: Int) -> List<Int> {
  List.filled_by((last - first) / 5 + 1, step => first + 5 * step)
}

expect column_settings.map(setting => setting.degrees()) == slants(-80, -20) + slants(20, 80)

test "a newcomer's fence packs everything if it steers up, and no fence before it helps" {
  second = open(:cordial, [none, down(45)], 2)
  expect second.counts() == [360] and second.row(0) == "AAAAAAAAAAAAA aaaaaaaaaaaaa"
  expect second.packing(360) == slants(-80, -20) and second.packing(0) == slants(20, 80)
  expect open(:cordial, [none, down(45)], 1).row(0) == "aaaaaaaaaaaaa aaaaaaaaaaaaa"
}

test "the Drop's rows tip at different slants, however far back the earlier fence is" {
  sheet = open(:drop, [down(20)], each(2, 4))
  expect sheet.counts() == [183, 177]
  expect sheet.row(0) == "AAAbbbbbbbbbb aaaaaaaaaaaaa"
  expect sheet.row(1) == "AAAAAAAAAAAAA bbbbbbbbbbbaa"
  expect [up(70), up(65), down(75)].map(setting => sheet.under(setting))
    == [("AA", 1, 360), ("bA", 2, 177), ("aa", 1, 0)]
  expect open(:drop, [up(20)], 2).under(up(70)) is (_, 2, 183)
}

test "with no earlier fence a row repeats its letter, and the later fences decide its ticks" {
  sheet = open(:drop, [none, none, none, up(70)], 1)
  expect sheet.counts() == [183, 177]
  expect sheet.row(0) == "AAAAAAAAAAAAA AAAAAAAAAAAAA"
  expect sheet.row(1) == "bbbbbbbbbbbbb BBBBBBBBBBBBB"
  expect sheet.chart.columns.all(it => it.rope_count == 2)
  expect sheet.packing(183) == slants(-80, -20) and sheet.packing(360) == slants(20, 80)
}

test "a gap in the Heart's line can be filled by seven settings" {
  sheet = open(:heart, [down(20), none, down(60), down(80)], 2)
  expect sheet.counts() == [132, 123, 105]
  expect sheet.under(down(40)) == ("ABc", 3, 255) and sheet.under(down(45)) == ("ABA", 2, 360)
  expect sheet.packing(360) == slants(45, 75)
}

test "the Shell's empty rows are filled in, and make no ropes" {
  sheet = open(:shell, [down(20), down(75), down(30), down(25)], 5)
  expect sheet.counts() == [0, 0, 0, 0, 360]
  expect sheet.chart.columns.all(it => it.rope_count == 1)
  expect sheet.under(up(45)) == ("ddeaa", 1, 0) and sheet.under(up(40)) == ("ddeaB", 1, 360)
}

test "a homemade chart goes by the mold, even one with no par" {
  fences: List<Fence?> = [down(20), down(55), down(45), up(20)]
  first = open(:homemade, fences, 2)
  expect first.counts() == [97, 121, 142] and first.packing(360) == slants(55, 80)
  shifted = open(:homemade, fences, 2, own_mold: Mold { across: -8 })
  expect shifted.counts() == [98, 141, 121] and shifted.packing(262) == slants(60, 75)
  expect shifted.chart.columns.all(it => it.packed_angles <= 262)
  six = open(:homemade, fences, 2, own_mold: samples.crowded_mold)
  expect six.counts() == [41, 29, 80, 106, 57, 47] and six.under(up(75)) is (_, 4, 117)
}

test "each count, letter, tick and total is what the braid shows once that fence is built" (
  seed: u32,
  built: Line,
  station: Station,
  setting: Fence,
) {
  piece = Piece(random_mold(seed).shape())
  made = Chart(piece, built, station)
  found = made.columns.first_where(it => it.setting == setting) else panic("it has a column")
  var changed = copy built
  changed.stations[station] = setting
  strands = braid.strands(piece, changed.fences())
  here = built.stations[..station].count(held => held is not none)
  expect found.rope_count == braid.ropes(strands, here).size
  expect found.packed_angles == braid.packed_angles(strands)
  expect made.rows.map(row => row.side) == piece.sides()
  for number, row in made.rows {
    members = strands.filter(strand => strand.passages[max(here - 1, 0)].side == row.side)
    expect row.angle_count == members.sum(strand => strand.starts.size)
    for strand in members {
      expect found.cells[number]
        == Cell { side: strand.passages[here].side, is_packed: strand.is_packed }
    }
  }
}

// A first fence sends some pieces to every side, so its chart has no empty row.
test "an empty row reads just as it will once a rope is steered there" (seed: u32, built: Line) {
  previous = built.fences_before(3).last() else return
  piece = Piece(random_mold(seed).shape())
  full = Chart(piece, Line { stations: [none, none, previous, none, built.stations[4]] }, 3)
  expect full.rows.all(row => row.angle_count > 0)
  expect Chart(piece, built, 3).columns.map(it => it.cells) == full.columns.map(it => it.cells)
}
