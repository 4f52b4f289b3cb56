// What's kept between visits.
import json { Json }
import ./assortment { Kind }
import ./batch { Batch }
import ./fence { Fence }
import ./line { Line }
import ./mold { Mold }
import ./ride
import ./shape { Shape }
import ./solver

part collection

// A full box earns silver, and gold if no fewer fences could have filled it.
pub type Medal = silver | gold
Medal is Json

// A homemade star has the mold that earned it. Other files can't build one, so a new star comes
// only from `star_for`.
pub type Star { kind: Kind, medal: Medal, mold: Mold? }
  where (kind == :homemade) == (mold is not none)

pub Star is Json { is_saved = true }

// The main save. Stars are saved apart from it, so it can't say which the player has until it's
// given those, in `all_stars`.
//
// Its `medals`, `own_medals` and `starred_mold` are the few stars that are within it: those that
// earlier pages saved, and any that there was no room to save apart. Other files can't read them.
pub type Progress {
  pub last_kind: Kind = :cordial,

  // The keys are the names of kinds.
  pub lines: Map<Text, Line> = Map(),
  medals: Map<Text, Medal> = Map(),
  pub readonly own_mold: Mold = Mold {},
  own_medals: Map<Shape, Medal> = Map(),
  starred_mold: Mold? = none,
}
  claim every method { loses_nothing(old @own_medals, @own_medals) }

pub Progress is Json

// A newcomer finds one fence in place, set the wrong way, so that there's something to watch and
// fix.
pub fn first_visit() -> Progress {
  claim every kind: Kind { result.all_stars([]).medal(kind, result.own_mold) is none }
  claim result.own_medals.is_empty() and result.starred_mold is none

  var lines = Map<Text, Line>()
  lines[Kind.cordial.name] = Line { stations: [none, fence.usual, none, none, none] }
  Progress { lines }
}

// Reads what was saved, by this page or an earlier one.
pub fn read(text: Str) -> Progress? {
  var saved = try json.try_decode<Progress>(text)
  saved.adopt_earlier_star()
  saved
}

pub fn Progress.line(self, kind: Kind) -> Line { @lines.get(kind.name) else Line {} }

// A batch earns a star if it filled the box, and rode with the shape and the fences that this kind
// has now. Another tab may have changed those since it was dropped.
pub fn Progress.star_for(self, kind: Kind, counted: Batch) -> Star? {
  spec is_earned = counted.packed == counted.riders.size
    and counted.piece.shape == kind.shape(own_mold: @own_mold)
    and counted.fences == @line(kind).fences()
  spec could_use_fewer = any fewer: List<Fence> {
    fewer.size < counted.fences.size and ride.packs_all(counted.piece, fewer)
  }

  claim (result is not none) == is_earned
  claim if result is some(star) {
    star.kind == kind
      and (kind != :homemade or star.mold == @own_mold)
      and star.medal == if could_use_fewer { Medal.silver } else { Medal.gold }
  }

  // Nobody gets a star for fences that would reject a piece.
  claim result is none or ride.packs_all(counted.piece, @line(kind).fences())

  if not counted.filled_the_box() { return none }
  if counted.piece.shape != kind.shape(own_mold: @own_mold) { return none }
  if counted.fences != @line(kind).fences() { return none }
  Star {
    kind,
    medal: if counted.fences.size == solver.par(counted.piece) { :gold } else { :silver },
    mold: if kind == :homemade { @own_mold } else { none },
  }
}

// Every star that the player has. Of those that were saved apart, the latest comes last.
pub fn Progress.all_stars(self, saved_apart: [Star]) -> Collection {
  claim result.has_collected(@stars_within(), saved_apart)

  var all = @stars_within()
  all.collect(saved_apart)
  all
}

pub fn Progress.remold(edit self, changed: Mold) {
  claim identical(self, Progress { ..old self, own_mold: changed })

  // The star on show is the new shape's own, and never one that another shape earned.
  claim every saved_apart: List<Star> {
    @all_stars(saved_apart).medal(:homemade, @own_mold)
      == (old self).all_stars(saved_apart).own_medals.get(changed.shape())
  }

  @own_mold = changed
}

pub fn Progress.go_back(edit self, stars: Collection) {
  claim identical(self, Progress { ..old self, own_mold: @own_mold })
  claim @own_mold == match stars.starred_mold {
    some(starred) if starred.shape() != (old @own_mold).shape() => starred
    else => old @own_mold
  }

  if stars.way_back(@own_mold) is some(starred) { @remold(starred) }
}

// The rest of this file is about the stars that are within the main save.

fn Progress.stars_within(self) -> Collection {
  Collection { medals: @medals, own_medals: @own_medals, starred_mold: @starred_mold }
}

// For a star that can't be saved apart.
pub fn Progress.keep_within(edit self, star: Star) {
  claim @stars_within().has_collected((old self).stars_within(), [star])
  claim @differs_only_in_stars(old self)

  Collection { medals, own_medals, starred_mold } = @all_stars([star])
  (@medals, @own_medals, @starred_mold) = (medals, own_medals, starred_mold)
}

// The earliest pages kept one homemade star among the factory's, for the mold that's saved with it.
fn Progress.adopt_earlier_star(edit self) {
  spec earlier = (old @medals).get(Kind.homemade.name)
  claim if earlier is none { identical(self, old self) } else { @starred_mold == @own_mold }
  claim worth(@own_medals.get(@own_mold.shape()))
    == max(worth(earlier), worth((old @own_medals).get(@own_mold.shape())))
  claim @changes_only_own_star(old self)

  // It's moved, so that the next shape can't inherit it.
  claim not @medals.has(Kind.homemade.name)

  if @medals.get(Kind.homemade.name) is some(medal) {
    @keep_within(Star { kind: :homemade, medal, mold: @own_mold })
    _ = @medals.swap_remove(Kind.homemade.name)
  }
}

spec fn Progress.differs_only_in_stars(self, before: Progress) -> Bool {
  identical(self, Progress {
    ..before,
    medals: @medals,
    own_medals: @own_medals,
    starred_mold: @starred_mold,
  })
}

// Whether all is as it was, apart from the star of the present homemade shape and the starred mold.
spec fn Progress.changes_only_own_star(self, before: Progress) -> Bool {
  @differs_only_in_stars(before)
    and (every other: Kind {
      other == :homemade or @medals.get(other.name) == before.medals.get(other.name)
    })
    and (every outline: Shape {
      outline == @own_mold.shape() or @own_medals.get(outline) == before.own_medals.get(outline)
    })
}
