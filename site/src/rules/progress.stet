// What's kept between visits.
import json { Json }
import ./assortment { Kind }
import ./fence
import ./line { Line }
import ./mold { Mold }

// A full box earns silver, and gold if no fewer fences could have filled it.
pub type Medal = silver | gold
Medal is Json

// The maps' keys are the names of kinds.
pub data Progress {
  last_kind: Kind = :cordial,
  lines: Map<Text, Line> = Map(),
  medals: Map<Text, Medal> = Map(),
  own_mold: Mold = Mold {},
}

Progress is Json

// A newcomer finds one fence in place, set the wrong way, so that there's something to watch and
// fix.
pub fn first_visit() -> Progress {
  var lines = Map<Text, Line>()
  lines[Kind.cordial.name] = Line { stations: [none, fence.usual, none, none, none] }
  Progress { lines }
}

pub fn Progress.medal(self, kind: Kind) -> Medal? { @medals.get(kind.name) }

pub fn Progress.award(edit self, kind: Kind, earned: Medal) {
  claim @medal(kind) == if old @medal(kind) == :gold { Medal.gold } else { earned }

  if @medal(kind) != :gold { @medals[kind.name] = earned }
}

// A new shape is a new puzzle, so the old one's medal goes.
pub fn Progress.remold(edit self, changed: Mold) {
  if changed == @own_mold { return }
  @own_mold = changed
  _ = @medals.swap_remove(Kind.homemade.name)
}
