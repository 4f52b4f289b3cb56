// The stations along the belt, each of which may hold a fence.
import json { Json }
import ./fence { Fence }

pub const station_count = 5

pub type Station = Int where 0 <= it < station_count

pub data Line { stations: [Fence?; station_count] = [none; station_count] }
Line is Json

// The fences in the order that a piece meets them.
pub fn Line.fences(self) -> List<Fence> {
  claim result.size <= station_count

  @fences_before(station_count)
}

pub fn Line.fences_before(self, station: Int) -> List<Fence> {
  @stations[..station].filter_map(held => held)
}

pub fn Line.fences_after(self, station: Station) -> List<Fence> {
  @stations[station + 1..].filter_map(held => held)
}

pub fn Line.with_fence(take self, station: Station, setting: Fence) -> Line {
  @stations[station] = setting
  self
}

pub proof fn goes_between(built: Line, station: Station, setting: Fence) {
  claim built.with_fence(station, setting).fences()
    == built.fences_before(station) + [setting] + built.fences_after(station)

  spec (before, after) = (built.stations[..station], built.stations[station + 1..])
  prove built.with_fence(station, setting).stations[..station_count]
    == before + [some(setting)] + after
}
