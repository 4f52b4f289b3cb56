import ./assortment { Kind }
import ./samples { bar, down, up }

test "no fences can tell a symmetrical bar's ends apart" {
  expect par(bar()) is none
  expect hint(bar(), Line {}) is none
}

test "a hint adds the next fence, changes a wrong one or removes one too many" {
  drop = Piece(Kind.drop.shape())
  expect hint(drop, Line {})?.station == 0

  started = Line { stations: [down(45), none, none, none, none] }
  expect hint(drop, started) == Hint { station: 1, fence: up(70) }

  cramped = Line { stations: [none, none, none, down(45), down(45)] }
  expect hint(drop, cramped) == Hint { station: 4, fence: up(70) }

  overdone = Line { stations: [down(45), up(70), none, none, down(45)] }
  expect hint(drop, overdone) == Hint { station: 4, fence: none }
}

test "a hint turns a fence when that saves adding another" {
  backward = Line { stations: [none, down(45), none, none, none] }
  expect hint(Piece(Kind.cordial.shape()), backward) == Hint { station: 1, fence: up(20) }
}

test "from any line, five hints pack every angle" (kind: Kind, first: Line) {
  piece = Piece(kind.shape())
  var built = first
  for _ in 0..station_count {
    next = hint(piece, built) else break
    expect built.stations[next.station] != next.fence
    built.stations[next.station] = next.fence
  }

  (fences, pocket) = (built.fences(), ride.pocket(piece))
  expect every_angle.all(start => ride.arrival(piece, fences, start) == pocket)
  expect hint(piece, built) is none
}
