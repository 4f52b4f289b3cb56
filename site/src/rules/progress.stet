// What's kept between visits.
import json { Json }
import ./assortment { Kind }
import ./batch { Batch }
import ./fence { Fence }
import ./line { Line }
import ./mold { Mold }
import ./ride
import ./shape { Shape }
import ./solver

// A full box earns silver, and gold if no fewer fences could have filled it.
pub type Medal = silver | gold
Medal is Json

// The maps' keys are the names of kinds. Other files can't write the medals or the mold, so a star
// comes only from `award`, and a new shape only from `remold`.
pub type Progress {
  pub last_kind: Kind = :cordial,
  pub lines: Map<Text, Line> = Map(),
  medals: Map<Text, Medal> = Map(),
  pub readonly own_mold: Mold = Mold {},
}
  // Whatever the player does, no homemade shape's star is lost or turns from gold to silver.
  claim every method {
    every outline: Shape {
      worth(kept_for(outline, @medals, @own_mold))
        >= worth(kept_for(outline, old @medals, old @own_mold))
    }
  }

spec fn worth(medal: Medal?) -> Int {
  if medal == :gold { 2 } else if medal == :silver { 1 } else { 0 }
}

pub Progress is Json

// A newcomer finds one fence in place, set the wrong way, so that there's something to watch and
// fix.
pub fn first_visit() -> Progress {
  claim every kind: Kind { result.medal(kind) is none }

  var lines = Map<Text, Line>()
  lines[Kind.cordial.name] = Line { stations: [none, fence.usual, none, none, none] }
  Progress { lines }
}

pub fn Progress.medal(self, kind: Kind) -> Medal? { @medals.get(kind.name) }

// The star that's kept for a homemade shape.
spec fn kept_for(outline: Shape, medals: Map<Text, Medal>, own_mold: Mold) -> Medal? {
  if outline == own_mold.shape() { medals.get(Kind.homemade.name) } else { none }
}

pub fn Progress.line(self, kind: Kind) -> Line { @lines.get(kind.name) else Line {} }

// Gives a star if the batch filled the box, and rode with the shape and the fences that this kind
// has now. Another tab may have changed those since it was dropped.
pub fn Progress.award(edit self, kind: Kind, counted: Batch) {
  spec is_earned = counted.packed == counted.riders.size
    and counted.piece.shape == kind.shape(own_mold: old @own_mold)
    and counted.fences == old @line(kind).fences()
  spec could_use_fewer = any fewer: List<Fence> {
    fewer.size < counted.fences.size and ride.packs_all(counted.piece, fewer)
  }

  claim if not is_earned { identical(self, old self) }
  claim if is_earned {
    @medal(kind)
      == if old @medal(kind) == :gold or not could_use_fewer { Medal.gold } else { Medal.silver }
  }

  // Nobody gets a star for fences that would reject a piece.
  claim if @medal(kind) != old @medal(kind) { ride.packs_all(counted.piece, @line(kind).fences()) }

  // The other chocolates' stars, all the fences and the mold are left alone.
  claim every other: Kind { other == kind or @medal(other) == (old self).medal(other) }
  claim identical(self, Progress { ..old self, medals: @medals })

  if not counted.filled_the_box() or @medal(kind) == :gold { return }
  if counted.piece.shape != kind.shape(own_mold: @own_mold) { return }
  if counted.fences != @line(kind).fences() { return }
  @medals[kind.name] = if counted.fences.size == solver.par(counted.piece) {
    :gold
  } else {
    :silver
  }
}

// A new shape is a new puzzle, so the old one's medal goes. Two molds can round to one shape.
pub fn Progress.remold(edit self, changed: Mold) {
  spec is_same_shape = changed.shape() == (old @own_mold).shape()
  claim if is_same_shape { identical(@medals, old @medals) } else { @medal(:homemade) is none }
  claim every other: Kind {
    other == :homemade or @medal(other) == (old self).medal(other)
  }

  claim identical(self, Progress { ..old self, medals: @medals, own_mold: changed })

  if changed.shape() != @own_mold.shape() { _ = @medals.swap_remove(Kind.homemade.name) }
  @own_mold = changed
}
