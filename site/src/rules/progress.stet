// What's kept between visits.
import json { Json }
import ./assortment { Kind }
import ./batch { Batch }
import ./fence { Fence }
import ./line { Line }
import ./mold { Mold }
import ./ride
import ./shape { Shape }
import ./solver

// A full box earns silver, and gold if no fewer fences could have filled it.
pub type Medal = silver | gold
Medal is Json

// A homemade star has the mold that earned it. Other files can't build one, so a new star comes
// only from `star_for`.
pub type Star { kind: Kind, medal: Medal, mold: Mold? }
  where (kind == :homemade) == (mold is not none)

pub Star is Json { is_saved = true }

// The Text keys are the names of kinds. Other files can't write the medals or the mold, so a star
// comes only from `collect`, and a new shape only from `remold`.
pub type Progress {
  pub last_kind: Kind = :cordial,
  pub lines: Map<Text, Line> = Map(),
  medals: Map<Text, Medal> = Map(),
  pub readonly own_mold: Mold = Mold {},

  // A homemade star belongs to a shape, and two molds can round to one shape.
  own_medals: Map<Shape, Medal> = Map(),

  // The mold that most recently filled the box.
  starred_mold: Mold? = none,
}
  // Whatever the player does, no homemade shape's star is lost or turns from gold to silver.
  claim every method {
    every outline: Shape {
      worth(@own_medals.get(outline)) >= worth((old @own_medals).get(outline))
    }
  }

spec fn worth(medal: Medal?) -> Int {
  if medal == :gold { 2 } else if medal == :silver { 1 } else { 0 }
}

pub Progress is Json

// A newcomer finds one fence in place, set the wrong way, so that there's something to watch and
// fix.
pub fn first_visit() -> Progress {
  claim every kind: Kind { result.medal(kind) is none }
  claim result.own_medals.is_empty() and result.starred_mold is none

  var lines = Map<Text, Line>()
  lines[Kind.cordial.name] = Line { stations: [none, fence.usual, none, none, none] }
  Progress { lines }
}

// Reads what was saved, by this page or an earlier one.
pub fn read(text: Str) -> Progress? {
  var saved = try json.try_decode<Progress>(text)
  saved.adopt_earlier_star()
  saved
}

// Earlier pages kept one homemade star among the factory's, for the mold that's saved with it.
fn Progress.adopt_earlier_star(edit self) {
  spec earlier = (old @medals).get(Kind.homemade.name)
  claim if earlier is none { identical(self, old self) } else { @starred_mold == @own_mold }
  claim worth(@medal(:homemade)) == max(worth(earlier), worth(old @medal(:homemade)))
  claim @changes_only_own_star(old self)

  // It's moved, so that the next shape can't inherit it.
  claim not @medals.has(Kind.homemade.name)

  if @medals.swap_remove(Kind.homemade.name) is some(medal) {
    @give(Star { kind: :homemade, medal, mold: @own_mold })
  }
}

// The player's own chocolate has the star of the shape that it has now.
pub fn Progress.medal(self, kind: Kind) -> Medal? {
  claim result == @medal_with(kind, @own_mold.shape())

  if kind == :homemade { @own_medals.get(@own_mold.shape()) } else { @medals.get(kind.name) }
}

pub fn Progress.line(self, kind: Kind) -> Line { @lines.get(kind.name) else Line {} }

// A batch earns a star if it filled the box, and rode with the shape and the fences that this kind
// has now. Another tab may have changed those since it was dropped.
pub fn Progress.star_for(self, kind: Kind, counted: Batch) -> Star? {
  spec is_earned = counted.packed == counted.riders.size
    and counted.piece.shape == kind.shape(own_mold: @own_mold)
    and counted.fences == @line(kind).fences()
  spec could_use_fewer = any fewer: List<Fence> {
    fewer.size < counted.fences.size and ride.packs_all(counted.piece, fewer)
  }

  claim (result is not none) == is_earned
  claim if result is some(star) {
    star.kind == kind
      and (kind != :homemade or star.mold == @own_mold)
      and star.medal == if could_use_fewer { Medal.silver } else { Medal.gold }
  }

  // Nobody gets a star for fences that would reject a piece.
  claim result is none or ride.packs_all(counted.piece, @line(kind).fences())

  if not counted.filled_the_box() { return none }
  if counted.piece.shape != kind.shape(own_mold: @own_mold) { return none }
  if counted.fences != @line(kind).fences() { return none }
  Star {
    kind,
    medal: if counted.fences.size == solver.par(counted.piece) { :gold } else { :silver },
    mold: if kind == :homemade { @own_mold } else { none },
  }
}

// Takes in stars, of which the latest comes last.
pub fn Progress.collect(edit self, stars: [Star]) {
  claim @has_collected(old self, stars)

  for number, star in stars {
    invariant @has_collected(old self, stars[..number])

    @give(star)
  }
}

spec fn Progress.has_collected(self, before: Progress, stars: [Star]) -> Bool {
  // Each chocolate and shape has the best star that it has earned, whatever their order.
  (every kind: Kind {
    every outline: Shape {
      every medal: Medal {
        (worth(@medal_with(kind, outline)) >= worth(medal))
          == (worth(before.medal_with(kind, outline)) >= worth(medal) or any star in stars {
            star.is_for(kind, outline) and worth(star.medal) >= worth(medal)
          })
      }
    }
  })
    // The last mold to fill the box is the starred one, even if its star is no better.
    and @starred_mold == last_mold(before.starred_mold, stars)
    and @differs_only_in_stars(before)
}

spec fn last_mold(earlier: Mold?, stars: [Star]) -> Mold? {
  latest = stars.last() else return earlier
  if latest.mold is none { last_mold(earlier, stars[..stars.size - 1]) } else { latest.mold }
}

// The star that this kind would show, if the player's mold gave this shape.
spec fn Progress.medal_with(self, kind: Kind, outline: Shape) -> Medal? {
  if kind == :homemade { @own_medals.get(outline) } else { @medals.get(kind.name) }
}

spec fn Star.is_for(self, kind: Kind, outline: Shape) -> Bool {
  @kind == kind and if @mold is some(molded) { molded.shape() == outline }
}

spec fn Progress.differs_only_in_stars(self, before: Progress) -> Bool {
  identical(self, Progress {
    ..before,
    medals: @medals,
    own_medals: @own_medals,
    starred_mold: @starred_mold,
  })
}

fn Progress.give(edit self, star: Star) {
  if star.mold is some(molded) {
    @starred_mold = molded
    outline = molded.shape()
    if @own_medals.get(outline) != :gold { @own_medals[outline] = star.medal }
  } else if @medals.get(star.kind.name) != :gold {
    @medals[star.kind.name] = star.medal
  }
}

// Whether all is as it was, apart from the star of the present homemade shape and the starred mold.
spec fn Progress.changes_only_own_star(self, before: Progress) -> Bool {
  @differs_only_in_stars(before)
    and (every other: Kind { other == :homemade or @medal(other) == before.medal(other) })
    and (every outline: Shape {
      outline == @own_mold.shape() or @own_medals.get(outline) == before.own_medals.get(outline)
    })
}

pub fn Progress.remold(edit self, changed: Mold) {
  claim identical(self, Progress { ..old self, own_mold: changed })

  // The star on show is the new shape's own, and never one that another shape earned.
  claim @medal(:homemade) == (old @own_medals).get(changed.shape())

  @own_mold = changed
}

// The starred mold, unless there's none or it gives the present shape.
pub fn Progress.way_back(self) -> Mold? {
  starred = try @starred_mold
  if starred.shape() == @own_mold.shape() { none } else { starred }
}

pub fn Progress.go_back(edit self) {
  claim identical(self, Progress { ..old self, own_mold: @own_mold })
  claim @own_mold == match @starred_mold {
    some(starred) if starred.shape() != (old @own_mold).shape() => starred
    else => old @own_mold
  }

  if @way_back() is some(starred) { @remold(starred) }
}
