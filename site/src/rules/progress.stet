// What's kept between visits.
import json { Json }
import ./assortment { Kind }
import ./batch { Batch }
import ./fence { Fence }
import ./line { Line }
import ./mold { Mold }
import ./ride
import ./shape { Shape }
import ./solver

// A full box earns silver, and gold if no fewer fences could have filled it.
pub type Medal = silver | gold
Medal is Json

// The Text keys are the names of kinds. Other files can't write the medals or the mold, so a star
// comes only from `award`, and a new shape only from `remold`.
pub type Progress {
  pub last_kind: Kind = :cordial,
  pub lines: Map<Text, Line> = Map(),
  medals: Map<Text, Medal> = Map(),
  pub readonly own_mold: Mold = Mold {},

  // A homemade star belongs to a shape, and two molds can round to one shape.
  own_medals: Map<Shape, Medal> = Map(),
}
  // Whatever the player does, no homemade shape's star is lost or turns from gold to silver.
  claim every method {
    every outline: Shape {
      worth(@own_medals.get(outline)) >= worth((old @own_medals).get(outline))
    }
  }

spec fn worth(medal: Medal?) -> Int {
  if medal == :gold { 2 } else if medal == :silver { 1 } else { 0 }
}

pub Progress is Json

// A newcomer finds one fence in place, set the wrong way, so that there's something to watch and
// fix.
pub fn first_visit() -> Progress {
  claim every kind: Kind { result.medal(kind) is none }
  claim result.own_medals.is_empty()

  var lines = Map<Text, Line>()
  lines[Kind.cordial.name] = Line { stations: [none, fence.usual, none, none, none] }
  Progress { lines }
}

// Reads what was saved, by this page or an earlier one.
pub fn read(text: Str) -> Progress? {
  var saved = try json.try_decode<Progress>(text)
  saved.adopt_earlier_star()
  saved
}

// Earlier pages kept one homemade star among the factory's, for the mold that's saved with it.
fn Progress.adopt_earlier_star(edit self) {
  spec earlier = (old @medals).get(Kind.homemade.name)
  claim if earlier is none { identical(self, old self) }
  claim worth(@medal(:homemade)) == max(worth(earlier), worth(old @medal(:homemade)))
  claim @keeps_other_stars(old self, :homemade)
  claim identical(self, Progress { ..old self, medals: @medals, own_medals: @own_medals })

  // It's moved, so that the next shape can't inherit it.
  claim not @medals.has(Kind.homemade.name)

  if @medals.swap_remove(Kind.homemade.name) is some(medal) { @give(:homemade, medal) }
}

// The player's own chocolate has the star of the shape that it has now.
pub fn Progress.medal(self, kind: Kind) -> Medal? {
  if kind == :homemade { @own_medals.get(@own_mold.shape()) } else { @medals.get(kind.name) }
}

pub fn Progress.line(self, kind: Kind) -> Line { @lines.get(kind.name) else Line {} }

// Gives a star if the batch filled the box, and rode with the shape and the fences that this kind
// has now. Another tab may have changed those since it was dropped.
pub fn Progress.award(edit self, kind: Kind, counted: Batch) {
  spec is_earned = counted.packed == counted.riders.size
    and counted.piece.shape == kind.shape(own_mold: old @own_mold)
    and counted.fences == old @line(kind).fences()
  spec could_use_fewer = any fewer: List<Fence> {
    fewer.size < counted.fences.size and ride.packs_all(counted.piece, fewer)
  }

  claim if not is_earned { identical(self, old self) }
  claim if is_earned {
    @medal(kind)
      == if old @medal(kind) == :gold or not could_use_fewer { Medal.gold } else { Medal.silver }
  }

  // Nobody gets a star for fences that would reject a piece.
  claim if @medal(kind) != old @medal(kind) { ride.packs_all(counted.piece, @line(kind).fences()) }

  // The other chocolates' and shapes' stars, all the fences and the mold are left alone.
  claim @keeps_other_stars(old self, kind)
  claim identical(self, Progress { ..old self, medals: @medals, own_medals: @own_medals })

  if not counted.filled_the_box() { return }
  if counted.piece.shape != kind.shape(own_mold: @own_mold) { return }
  if counted.fences != @line(kind).fences() { return }
  @give(kind, if counted.fences.size == solver.par(counted.piece) { :gold } else { :silver })
}

fn Progress.give(edit self, kind: Kind, medal: Medal) {
  if @medal(kind) == :gold { return }
  if kind == :homemade {
    @own_medals[@own_mold.shape()] = medal
  } else {
    @medals[kind.name] = medal
  }
}

// Whether every star is as it was, apart from that of the shape which this kind has now.
spec fn Progress.keeps_other_stars(self, before: Progress, kind: Kind) -> Bool {
  (every other: Kind { other == kind or @medal(other) == before.medal(other) })
    and (every outline: Shape {
      (kind == :homemade and outline == @own_mold.shape())
        or @own_medals.get(outline) == before.own_medals.get(outline)
    })
}

pub fn Progress.remold(edit self, changed: Mold) {
  claim identical(self, Progress { ..old self, own_mold: changed })

  // The star on show is the new shape's own, and never one that another shape earned.
  claim @medal(:homemade) == (old @own_medals).get(changed.shape())

  @own_mold = changed
}
