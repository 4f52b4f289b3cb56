// What's kept between visits.
import json { Json }
import ./assortment { Kind }
import ./line { Line }

// A full box earns silver, and gold if no fewer fences could have filled it.
pub type Medal = silver | gold
Medal is Json

// The maps' keys are the names of kinds.
pub data Progress {
  last_kind: Kind = :cordial,
  lines: Map<Text, Line> = Map(),
  medals: Map<Text, Medal> = Map(),
}

Progress is Json

pub fn Progress.medal(self, kind: Kind) -> Medal? { @medals.get(kind.name) }

pub fn Progress.award(edit self, kind: Kind, earned: Medal) {
  claim @medal(kind) == if old @medal(kind) == :gold { Medal.gold } else { earned }

  if @medal(kind) != :gold { @medals[kind.name] = earned }
}
