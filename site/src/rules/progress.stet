// What's kept between visits.
import json { Json }
import ./assortment { Kind }
import ./batch { Batch }
import ./fence { Fence }
import ./line { Line }
import ./mold { Mold }
import ./ride
import ./shape { Shape }
import ./solver

// A full box earns silver, and gold if no fewer fences could have filled it.
pub type Medal = silver | gold
Medal is Json

// The Text keys are the names of kinds. Other files can't write the medals or the mold, so a star
// comes only from `award`, and a new shape only from `remold`.
pub type Progress {
  pub last_kind: Kind = :cordial,
  pub lines: Map<Text, Line> = Map(),
  medals: Map<Text, Medal> = Map(),
  pub readonly own_mold: Mold = Mold {},

  // A homemade star belongs to a shape, and two molds can round to one shape.
  own_medals: Map<Shape, Medal> = Map(),

  // The mold that most recently filled the box.
  starred_mold: Mold? = none,
}
  // Whatever the player does, no homemade shape's star is lost or turns from gold to silver.
  claim every method {
    every outline: Shape {
      worth(@own_medals.get(outline)) >= worth((old @own_medals).get(outline))
    }
  }

spec fn worth(medal: Medal?) -> Int {
  if medal == :gold { 2 } else if medal == :silver { 1 } else { 0 }
}

pub Progress is Json

// A newcomer finds one fence in place, set the wrong way, so that there's something to watch and
// fix.
pub fn first_visit() -> Progress {
  claim every kind: Kind { result.medal(kind) is none }
  claim result.own_medals.is_empty() and result.starred_mold is none

  var lines = Map<Text, Line>()
  lines[Kind.cordial.name] = Line { stations: [none, fence.usual, none, none, none] }
  Progress { lines }
}

// Reads what was saved, by this page or an earlier one.
pub fn read(text: Str) -> Progress? {
  var saved = try json.try_decode<Progress>(text)
  saved.adopt_earlier_star()
  saved
}

// Earlier pages kept one homemade star among the factory's, for the mold that's saved with it.
fn Progress.adopt_earlier_star(edit self) {
  spec earlier = (old @medals).get(Kind.homemade.name)
  claim if earlier is none { identical(self, old self) } else { @starred_mold == @own_mold }
  claim worth(@medal(:homemade)) == max(worth(earlier), worth(old @medal(:homemade)))
  claim @changes_only_the_star(old self, :homemade)

  // It's moved, so that the next shape can't inherit it.
  claim not @medals.has(Kind.homemade.name)

  if @medals.swap_remove(Kind.homemade.name) is some(medal) { @give(:homemade, medal) }
}

// The player's own chocolate has the star of the shape that it has now.
pub fn Progress.medal(self, kind: Kind) -> Medal? {
  if kind == :homemade { @own_medals.get(@own_mold.shape()) } else { @medals.get(kind.name) }
}

pub fn Progress.line(self, kind: Kind) -> Line { @lines.get(kind.name) else Line {} }

// Gives a star if the batch filled the box, and rode with the shape and the fences that this kind
// has now. Another tab may have changed those since it was dropped.
pub fn Progress.award(edit self, kind: Kind, counted: Batch) {
  spec is_earned = counted.packed == counted.riders.size
    and counted.piece.shape == kind.shape(own_mold: old @own_mold)
    and counted.fences == old @line(kind).fences()
  spec could_use_fewer = any fewer: List<Fence> {
    fewer.size < counted.fences.size and ride.packs_all(counted.piece, fewer)
  }

  claim if not is_earned { identical(self, old self) }
  claim if is_earned {
    @medal(kind)
      == if old @medal(kind) == :gold or not could_use_fewer { Medal.gold } else { Medal.silver }
  }

  // Nobody gets a star for fences that would reject a piece.
  claim if @medal(kind) != old @medal(kind) { ride.packs_all(counted.piece, @line(kind).fences()) }

  // The other chocolates' and shapes' stars, all the fences and the mold are left alone.
  claim @changes_only_the_star(old self, kind)

  // A mold that fills the box becomes the starred one, even if its star is no better.
  claim @starred_mold
    == if is_earned and kind == :homemade { some(@own_mold) } else { old @starred_mold }

  if not counted.filled_the_box() { return }
  if counted.piece.shape != kind.shape(own_mold: @own_mold) { return }
  if counted.fences != @line(kind).fences() { return }
  @give(kind, if counted.fences.size == solver.par(counted.piece) { :gold } else { :silver })
}

fn Progress.give(edit self, kind: Kind, medal: Medal) {
  if kind == :homemade { @starred_mold = @own_mold }
  if @medal(kind) == :gold { return }
  if kind == :homemade {
    @own_medals[@own_mold.shape()] = medal
  } else {
    @medals[kind.name] = medal
  }
}

// Whether all is as it was, apart from the star of this kind's present shape and the starred mold.
spec fn Progress.changes_only_the_star(self, before: Progress, kind: Kind) -> Bool {
  identical(self, Progress {
    ..before,
    medals: @medals,
    own_medals: @own_medals,
    starred_mold: @starred_mold,
  })
    and (every other: Kind { other == kind or @medal(other) == before.medal(other) })
    and (every outline: Shape {
      (kind == :homemade and outline == @own_mold.shape())
        or @own_medals.get(outline) == before.own_medals.get(outline)
    })
}

pub fn Progress.remold(edit self, changed: Mold) {
  claim identical(self, Progress { ..old self, own_mold: changed })

  // The star on show is the new shape's own, and never one that another shape earned.
  claim @medal(:homemade) == (old @own_medals).get(changed.shape())

  @own_mold = changed
}

// The starred mold, unless there's none or it gives the present shape.
pub fn Progress.way_back(self) -> Mold? {
  starred = try @starred_mold
  if starred.shape() == @own_mold.shape() { none } else { starred }
}

pub fn Progress.go_back(edit self) {
  claim identical(self, Progress { ..old self, own_mold: @own_mold })
  claim @own_mold == match @starred_mold {
    some(starred) if starred.shape() != (old @own_mold).shape() => starred
    else => old @own_mold
  }

  if @way_back() is some(starred) { @remold(starred) }
}
