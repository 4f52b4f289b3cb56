import ../rules/assortment { Kind }
import ../rules/fence { Fence }
import ../rules/samples { down, up }

fn labels_for(piece: Piece, built: Line) -> List<Text> {
  ends_of(piece, plait.crossings(built, braid.strands(piece, built.fences()))).map(end => end.text)
}

fn labels(only: Fence?) -> List<Text> {
  labels_for(Piece(Kind.wedge.shape()), Line { stations: [only, none, none, none, none] })
}

test "each rope's end is labeled with its count and its fate, from the top down" {
  expect labels(up(45)) == ["97 angles rejected", "129 angles packed", "134 angles rejected"]
  expect labels(down(45))
    == ["129 angles rejected", "134 angles rejected", "The box wants this", "97 angles rejected"]
  expect labels(none) == ["The box wants this"]
}

test "the Shell's near miss says how far off it is, and a fifth fence packs it" {
  shell = Piece(Kind.shell.shape())
  var built = Line { stations: [down(20), down(75), down(30), down(25), none] }
  expect labels_for(shell, built).sorted() == ["360 rejected, 22° off", "The box wants this"]
  built.stations[4] = up(20)
  expect labels_for(shell, built) == ["360 angles packed"]
}
