import ../rules/assortment { Kind }
import ../rules/fence { Fence }
import ../rules/samples { down, up }

fn labels(only: Fence?) -> List<Text> {
  wedge = Piece(Kind.wedge.shape())
  built = Line { stations: [only, none, none, none, none] }
  ends_of(wedge, plait.crossings(built, braid.strands(wedge, built.fences()))).map(end => end.text)
}

test "each rope's end is labeled with its count and its fate, from the top down" {
  expect labels(up(45)) == ["97 angles rejected", "129 angles packed", "134 angles rejected"]
  expect labels(down(45))
    == ["129 angles rejected", "134 angles rejected", "The box wants this", "97 angles rejected"]
  expect labels(none) == ["The box wants this"]
}
