import json
import ./mold { Length, Shift }
import ./piece { Piece }
import ./samples { down, up }

fn dropped(saved: Progress, kind: Kind) -> Batch {
  Batch(Piece(kind.shape(own_mold: saved.own_mold)), saved.line(kind).fences(), [0, 100])
}

fn finished(saved: Progress, kind: Kind) -> Batch {
  var counted = dropped(saved, kind)
  while not counted.is_over() { counted.receive() }
  counted
}

fn won(saved: Progress, kind: Kind) -> Star {
  saved.star_for(kind, finished(saved, kind)) else panic("the line fills the box")
}

fn star_count(stars: Collection) -> Int { stars.medals.size + stars.own_medals.size }

fn at_par(kind: Kind) -> Progress {
  var built = Line {}, saved = Progress {}
  best =
    solver.finish(Piece(kind.shape()), [], line.station_count) else panic("each kind has a par")
  for station, placed in best { built.stations[station] = placed }
  saved.lines[kind.name] = built
  saved
}

test "a full box at par earns gold for that chocolate alone, once its last piece is in" {
  kind = Kind.all[each(0..Kind.all.size)]
  saved = at_par(kind)
  expect saved.star_for(kind, dropped(saved, kind)) is none
  stars = saved.all_stars([won(saved, kind)])
  expect stars.medal(kind, saved.own_mold) == :gold and star_count(stars) == 1
}

test "one chocolate's full box earns nothing for another with the same fences" {
  var saved = at_par(:cordial)
  saved.lines[Kind.drop.name] = saved.line(:cordial)
  expect saved.star_for(:drop, finished(saved, :cordial)) is none
}

test "a full box earns nothing once its fences or its mold have changed" {
  var saved = at_par(:homemade)
  full = finished(saved, :homemade)
  if each(true, false) {
    saved.lines[Kind.homemade.name] = Line { stations: [down(45), up(45), down(45), up(45), none] }
  } else {
    saved.remold(Mold { across: -8 })
  }

  expect full.filled_the_box() and saved.star_for(:homemade, full) is none
}

test "a spoke that moves too little to change the outline keeps the star" {
  var saved = at_par(:homemade)
  star = won(saved, :homemade)

  // On a diagonal, 88 and 87 both put the corner at 62, 62.
  nudged = Mold { lengths: [60, 34, 50, 87, 44, 88, 50, 34] }
  expect nudged.shape() == saved.own_mold.shape()
  saved.remold(nudged)
  expect saved.own_mold == nudged and saved.all_stars([star]).medal(:homemade, nudged) == :gold
}

// The twin gives the first mold's shape. All four have par 4, and one line packs them all.
table Sample | shape_number: Int | corner_1: Length | corner_4: Length | across: Shift {
  first      | 0                 | 60               | 88               | 8
  twin       | 0                 | 60               | 87               | 8
  taller     | 1                 | 61               | 88               | 8
  shifted    | 2                 | 60               | 88               | 7
}

fn Sample.mold(self) -> Mold {
  Mold { lengths: [@corner_1, 34, 50, @corner_4, 44, 88, 50, 34], across: @across }
}

type Step = reshape(Sample) | win(Medal) | lose | go_back | reload

fn run_with(edit saved: Progress, fourth: Fence?, fifth: Fence?) -> Star? {
  saved.lines[Kind.homemade.name] = Line { stations: [down(20), down(55), down(45), fourth, fifth] }
  saved.star_for(:homemade, finished(saved, :homemade))
}

test "each homemade shape shows the best star that it has earned, and no other's" (
  steps: [Step; 12],
  has_room: Bool,
) {
  set_time_limit(120s)
  var saved = Progress {}, present = Sample.first, best: [Medal?; 3] = [none; 3]
  var last_winner: Sample? = none, saved_apart = List<Star>()
  for step in steps {
    match step {
      :reshape(sample) => {
        saved.remold(sample.mold())
        present = sample
      }
      :win(medal) => {
        star = run_with(edit saved, up(20), if medal == :silver { up(20) } else { none })
          else panic("the line fills the box")
        if has_room { saved_apart.push(star) } else { saved.keep_within(star) }
        if best[present.shape_number] != :gold { best[present.shape_number] = medal }
        last_winner = present
      }
      :lose => { expect run_with(edit saved, none, none) is none }
      :go_back => {
        saved.go_back(saved.all_stars(saved_apart))
        if last_winner is some(winner) and winner.shape_number != present.shape_number {
          present = winner
        }
      }
      :reload => saved = read(json.encode(saved)) else panic("what was saved can be read")
    }

    stars = saved.all_stars(saved_apart)
    expect saved.own_mold == present.mold()
    expect stars.medal(:homemade, saved.own_mold) == best[present.shape_number]
    elsewhere = if last_winner?.shape_number == present.shape_number { none } else { last_winner }
    expect stars.way_back(saved.own_mold) == elsewhere.map(winner => winner.mold())
  }
}

test "an earlier page's homemade star goes to the mold that's saved with it, and to no other" {
  medal = each(Medal.silver, Medal.gold)
  text = `{"medals":{"homemade":"MEDAL","cat":"silver"},"own_mold":{"across":7}}`
  var saved = read(text.replace("MEDAL", medal.name)) else panic("it can be read")
  stars = saved.all_stars([])
  expect stars.medal(:homemade, saved.own_mold) == medal
  expect stars.medal(:cat, saved.own_mold) == :silver
  saved.remold(Sample.first.mold())
  saved = read(json.encode(saved)) else panic("it can be read")
  later = saved.all_stars([])
  expect later.medal(:homemade, saved.own_mold) is none and star_count(later) == 2
  saved.go_back(later)
  expect saved.own_mold == Sample.shifted.mold()
  expect saved.all_stars([]).medal(:homemade, saved.own_mold) == medal
}
