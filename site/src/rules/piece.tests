import ./samples { bar, sharp }
import ./shape { Corner, Point }

test "a bar falls to one side or the other of each corner" {
  piece = bar()
  expect piece.sides() == [0, 90, 180, 270]
  expect piece.settle(26) == 0 and piece.settle(28) == 90
  expect piece.settle(334) == 0 and piece.settle(332) == 270
}

test "moving the balance point changes the side" {
  expect bar().settle(40) == 90

  // From here the corner is at 53.1 degrees.
  expect bar(balance_x: 50).settle(40) == 0
  expect bar(balance_x: 50).settle(55) == 90
}

test "a piece tips over a side that its balance point overhangs" {
  corners: List<Corner> = [sharp(90, -40), sharp(-50, 40), sharp(-90, 40)]
  piece = Piece(Shape { corners, balance: Point { x: -17, y: 13 } })
  expect piece.sides() == [60, 246]
  expect piece.settle(90) == 60
}

test "even a perfectly round piece comes to a stop" {
  corners: List<Corner> = [Corner { x: 0, y: 0, radius: 50 }]
  piece = Piece(Shape { corners, balance: Point { x: 0, y: 0 } })
  expect piece.settle(each(0, 1, 200, 359)) == 0
}
