import ../rules/assortment { Kind }
import ../rules/mold { Mold }
import ../rules/samples { crowded_mold, random_mold }

// A letter is at most 13 wide and 11 high.
fn expect_letters_to_be_readable(own_mold: Mold) {
  piece = Piece(own_mold.shape())
  places = letter_places(piece)
  expect places.keys() == piece.sides()
  for side, place in places {
    expect places.all((other, there) => other == side or (place - there).length() >= 17.0)
    expect (place - center).length() < 100.0

    // It's clear of the piece, and still by its own side.
    direction = (place - center).degrees().round().to_int() else panic("it's an angle")
    expect (place - center).length() > floor.gap(piece.shape, angle.wrap(direction)) * zoom + 12.0
    expect angle.signed(direction - side).abs() <= 20
  }

  // They still run clockwise.
  turns = places.values().map(place => (place - center).degrees())
  expect List.filled_by(turns.size, at => turns[(at + 1) % turns.size] <= turns[at]).count(it => it)
    == 1
}

test "two sides that face almost the same way have letters that can both be read" {
  expect Piece(crowded_mold.shape()).sides()[..2] == [13, 17]
  expect_letters_to_be_readable(crowded_mold)
}

test "every letter on a mold's card can be read" (seed: u32, extreme: Mold) {
  expect_letters_to_be_readable(random_mold(seed))
  expect_letters_to_be_readable(extreme)
}

test "the factory's chocolates have each letter squarely on its side" {
  piece = Piece(each(Kind.all).shape())
  expect letter_places(piece).all((side, place) => place == beside(piece, side))
}
