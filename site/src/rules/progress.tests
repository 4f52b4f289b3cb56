import json
import ./mold { Length, Shift }
import ./piece { Piece }
import ./samples { down, up }

fn dropped(saved: Progress, kind: Kind) -> Batch {
  Batch(Piece(kind.shape(own_mold: saved.own_mold)), saved.line(kind).fences(), [0, 100])
}

fn finished(saved: Progress, kind: Kind) -> Batch {
  var counted = dropped(saved, kind)
  while not counted.is_over() { counted.receive() }
  counted
}

fn Progress.award(edit self, kind: Kind, counted: Batch) {
  if @star_for(kind, counted) is some(star) { @collect([star]) }
}

fn star_count(saved: Progress) -> Int { saved.medals.size + saved.own_medals.size }

fn at_par(kind: Kind) -> Progress {
  var built = Line {}, saved = Progress {}
  best =
    solver.finish(Piece(kind.shape()), [], line.station_count) else panic("each kind has a par")
  for station, placed in best { built.stations[station] = placed }
  saved.lines[kind.name] = built
  saved
}

test "a full box at par earns gold for that chocolate alone, once its last piece is in" {
  kind = Kind.all[each(0..Kind.all.size)]
  var saved = at_par(kind)
  saved.award(kind, dropped(saved, kind))
  expect star_count(saved) == 0
  saved.award(kind, finished(saved, kind))
  expect saved.medal(kind) == :gold and star_count(saved) == 1
}

test "one chocolate's full box earns nothing for another with the same fences" {
  var saved = at_par(:cordial)
  saved.lines[Kind.drop.name] = saved.line(:cordial)
  saved.award(:drop, finished(saved, :cordial))
  expect star_count(saved) == 0
}

test "a full box earns nothing once its fences or its mold have changed" {
  var saved = at_par(:homemade)
  full = finished(saved, :homemade)
  if each(true, false) {
    saved.lines[Kind.homemade.name] = Line { stations: [down(45), up(45), down(45), up(45), none] }
  } else {
    saved.remold(Mold { across: -8 })
  }

  saved.award(:homemade, full)
  expect full.filled_the_box() and star_count(saved) == 0
}

test "a spoke that moves too little to change the outline keeps the star" {
  var saved = at_par(:homemade)
  saved.award(:homemade, finished(saved, :homemade))

  // On a diagonal, 88 and 87 both put the corner at 62, 62.
  nudged = Mold { lengths: [60, 34, 50, 87, 44, 88, 50, 34] }
  expect nudged.shape() == saved.own_mold.shape()
  saved.remold(nudged)
  expect saved.own_mold == nudged and saved.medal(:homemade) == :gold
}

// The twin gives the first mold's shape. All four have par 4, and one line packs them all.
table Sample | shape_number: Int | corner_1: Length | corner_4: Length | across: Shift {
  first      | 0                 | 60               | 88               | 8
  twin       | 0                 | 60               | 87               | 8
  taller     | 1                 | 61               | 88               | 8
  shifted    | 2                 | 60               | 88               | 7
}

fn Sample.mold(self) -> Mold {
  Mold { lengths: [@corner_1, 34, 50, @corner_4, 44, 88, 50, 34], across: @across }
}

type Step = reshape(Sample) | win(Medal) | lose | go_back | reload

fn run_with(edit saved: Progress, fourth: Fence?, fifth: Fence?) {
  saved.lines[Kind.homemade.name] = Line { stations: [down(20), down(55), down(45), fourth, fifth] }
  saved.award(:homemade, finished(saved, :homemade))
}

test "each homemade shape shows the best star that it has earned, and no other's" (
  steps: [Step; 12],
) {
  set_time_limit(120s)
  var saved = Progress {}, present = Sample.first, best: [Medal?; 3] = [none; 3]
  var last_winner: Sample? = none
  for step in steps {
    match step {
      :reshape(sample) => {
        saved.remold(sample.mold())
        present = sample
      }
      :win(medal) => {
        run_with(edit saved, up(20), if medal == :silver { up(20) } else { none })
        if best[present.shape_number] != :gold { best[present.shape_number] = medal }
        last_winner = present
      }
      :lose => run_with(edit saved, none, none)
      :go_back => {
        saved.go_back()
        if last_winner is some(winner) and winner.shape_number != present.shape_number {
          present = winner
        }
      }
      :reload => saved = read(json.encode(saved)) else panic("what was saved can be read")
    }

    expect saved.own_mold == present.mold() and saved.medal(:homemade) == best[present.shape_number]
    elsewhere = if last_winner?.shape_number == present.shape_number { none } else { last_winner }
    expect saved.way_back() == elsewhere.map(winner => winner.mold())
  }
}

test "an earlier page's homemade star goes to the mold that's saved with it, and to no other" {
  medal = each(Medal.silver, Medal.gold)
  text = `{"medals":{"homemade":"MEDAL","cat":"silver"},"own_mold":{"across":7}}`
  var saved = read(text.replace("MEDAL", medal.name)) else panic("it can be read")
  expect saved.medal(:homemade) == medal and saved.medal(:cat) == :silver
  saved.remold(Sample.first.mold())
  saved = read(json.encode(saved)) else panic("it can be read")
  expect saved.medal(:homemade) is none and star_count(saved) == 2
  saved.go_back()
  expect saved.own_mold == Sample.shifted.mold() and saved.medal(:homemade) == medal
}
