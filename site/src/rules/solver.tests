import ./assortment { Kind }
import ./mold { Mold }
import ./samples { bar, down, random_mold, up }

test "no fences can tell a symmetrical bar's ends apart" {
  expect par(bar()) is none
  expect hint(bar(), Line {}) is none
}

test "nor a four-pointed star's points, though a fence can meet each of them dead on" {
  star = Mold { lengths: [80, 40, 80, 40, 80, 40, 80, 40], across: 0, down: 0 }
  expect par(Piece(star.shape())) is none
}

test "nor the ends of any mold that's the same after a half turn" (half: [mold.Length; 4]) {
  var made = Mold { across: 0, down: 0 }
  for spoke, length in half {
    (made.lengths[spoke], made.lengths[spoke + 4]) = (length, length)
  }

  expect par(Piece(made.shape())) is none
}

test "a hint adds the next fence, changes a wrong one or removes one too many" {
  drop = Piece(Kind.drop.shape())
  expect hint(drop, Line {})?.station == 0

  started = Line { stations: [down(45), none, none, none, none] }
  expect hint(drop, started) == Hint { station: 1, fence: up(70) }

  cramped = Line { stations: [none, none, none, down(45), down(45)] }
  expect hint(drop, cramped) == Hint { station: 4, fence: up(70) }

  overdone = Line { stations: [down(45), up(70), none, none, down(45)] }
  expect hint(drop, overdone) == Hint { station: 4, fence: none }
}

test "a hint turns a fence when that saves adding another" {
  backward = Line { stations: [none, down(45), none, none, none] }
  expect hint(Piece(Kind.cordial.shape()), backward) == Hint { station: 1, fence: up(20) }
}

fn expect_hints_to_finish(piece: Piece, take built: Line) -> Line {
  for _ in 0..station_count {
    next = hint(piece, built) else break
    expect built.stations[next.station] != next.fence
    built.stations[next.station] = next.fence
  }

  (fences, pocket) = (built.fences(), ride.pocket(piece))
  expect every_angle.all(start => ride.arrival(piece, fences, start) == pocket)
  expect hint(piece, built) is none
  built
}

test "from any line, five hints pack every angle" (kind: Kind, first: Line) {
  set_time_limit(120s)
  _ = expect_hints_to_finish(Piece(kind.shape()), first)
}

test "five hints pack any mold that has a par, and from a bare belt they make par" (
  own_mold: Mold,
  seed: u32,
  first: Line,
) {
  set_time_limit(120s)
  for made in [own_mold, random_mold(seed)] {
    piece = Piece(made.shape())
    if par(piece) is some(fewest) {
      _ = expect_hints_to_finish(piece, first)
      expect expect_hints_to_finish(piece, Line {}).fences().size == fewest
    } else {
      expect hint(piece, first) is none
    }
  }
}
