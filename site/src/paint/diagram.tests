import ../rules/assortment { Kind }
import ../rules/fence { Fence }
import ../rules/mold { Mold }
import ../rules/samples { down, random_mold, up }

fn labels_for(piece: Piece, built: Line) -> List<Text> {
  ends_of(piece, plait.crossings(built, braid.strands(piece, built.fences()))).map(end => end.text)
}

fn labels(only: Fence?) -> List<Text> {
  labels_for(Piece(Kind.wedge.shape()), Line { stations: [only, none, none, none, none] })
}

test "each rope's end is labeled with its count and its fate, from the top down" {
  expect labels(up(45)) == ["97 rejected, 90° off", "129 angles packed", "134 rejected, 144° off"]
  expect labels(down(45)) == [
    "129 rejected, 180° off",
    "134 rejected, 36° off",
    "The box wants this",
    "97 rejected, 90° off",
  ]
  expect labels(none) == ["The box wants this"]
}

test "the Shell's near miss says how far off it is, and a fifth fence packs it" {
  shell = Piece(Kind.shell.shape())
  var built = Line { stations: [down(20), down(75), down(30), down(25), none] }
  expect labels_for(shell, built).sorted() == ["360 rejected, 22° off", "The box wants this"]
  built.stations[4] = up(20)
  expect labels_for(shell, built) == ["360 angles packed"]
}

test "a preview of 45° up on the Drop has the labels of that line" {
  built = Line { stations: [down(20), none, none, none, none] }
  expect labels_for(Piece(Kind.drop.shape()), built.with_fence(1, up(45))).sorted()
    == ["177 angles packed", "183 rejected, 142° off"]
}

test "a rope can miss by one degree, and its label says so" {
  piece = Piece(Mold { lengths: [90, 44, 78, 87, 65, 40, 58, 38], across: -15, down: 15 }.shape())
  texts = [up(45), down(45)].flat_map(only => labels_for(piece, Line {
    stations: [only, none, none, none, none],
  }))

  expect texts.any(text => text.ends_with(" rejected, 1° off"))
}

test "every rejected rope's label says how far its pieces are from the box's heading" (
  seed: u32,
  built: Line,
) {
  if built.fences().is_empty() { return }
  piece = Piece(random_mold(seed).shape())
  pocket = ride.pocket(piece)
  var counts = Map<Angle, Int>()
  for start in 0..360 {
    counts.get_or_insert(ride.arrival(piece, built.fences(), start), 0) += 1
  }

  texts = labels_for(piece, built)
  for heading, count in counts {
    apart = (Int(heading) - pocket).abs()
    if apart > 0 {
      expect texts.has("{count} rejected, {min(apart, 360 - apart)}° off")
    }
  }

  expect texts.size == counts.size + (if counts.has(pocket) { 0 } else { 1 })
}

fn expect_labels_to_fit(own_mold: Mold, built: Line) {
  piece = Piece(own_mold.shape())
  ends = ends_of(piece, plait.crossings(built, braid.strands(piece, built.fences())))
  rows = rows_of(ends, ride.pocket(piece))

  // The text is 16 high, and its token 33.
  expect rows.all(y => 16.5 <= y <= plait.height - 16.5)
  for number in 1..rows.size { expect rows[number] - rows[number - 1] > 27.0 }
}

test "the labels keep clear of each other and of the edges" (seed: u32, built: Line) {
  expect_labels_to_fit(random_mold(seed), built)
}

test "so do those of a mold with eight sides, which is as many as it has corners" {
  octagon = Mold { lengths: [87, 85, 86, 84, 87, 81, 80, 84], across: 3, down: 0 }
  expect Piece(octagon.shape()).sides().size == 8
  expect_labels_to_fit(octagon, Line { stations: [each(up(45), down(45)), none, none, none, none] })
}
