import ./mold { Mold }
import ./samples { bar, sharp }
import ./shape { Corner, Point }

test "a bar falls to one side or the other of each corner" {
  piece = bar()
  expect piece.sides() == [0, 90, 180, 270]
  expect piece.settle(26) == 0 and piece.settle(28) == 90
  expect piece.settle(334) == 0 and piece.settle(332) == 270
}

test "moving the balance point changes the side" {
  expect bar().settle(40) == 90

  // From here the corner is at 53.1 degrees.
  expect bar(balance_x: 50).settle(40) == 0
  expect bar(balance_x: 50).settle(55) == 90
}

test "a piece tips over a side that its balance point overhangs" {
  corners: List<Corner> = [sharp(90, -40), sharp(-50, 40), sharp(-90, 40)]
  piece = Piece(Shape { corners, balance: Point { x: -17, y: 13 } })
  expect piece.sides() == [60, 246]
  expect piece.settle(90) == 60
}

test "even a perfectly round piece comes to a stop" {
  corners: List<Corner> = [Corner { x: 0, y: 0, radius: 50 }]
  piece = Piece(Shape { corners, balance: Point { x: 0, y: 0 } })
  expect piece.settle(each(0, 1, 200, 359)) == 0
}

// The same chocolate, molded a quarter turn further clockwise.
fn quarter_turned(before: Mold) -> Mold {
  var after = Mold { across: -before.down, down: before.across }
  for spoke, length in before.lengths { after.lengths[(spoke + 2) % mold.spoke_count] = length }
  after
}

test "a piece settles the same whichever way around it was molded" (own_mold: Mold) {
  // A balance point that's in line with a spoke lets the piece balance exactly on that corner.
  for made in [own_mold, Mold { ..own_mold, across: 0 }, Mold { ..own_mold, down: 0 }] {
    (piece, turned) = (Piece(made.shape()), Piece(quarter_turned(made).shape()))
    for facing in 0..360 {
      expect turned.settle(wrap(facing + 90)) == wrap(piece.settle(facing) + 90)
    }
  }
}
