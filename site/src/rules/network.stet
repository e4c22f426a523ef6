// The stations as they were loaded. Elsewhere a station is known by its position in the list, and a
// month by how long it comes after `start`.
import json { Json }
import time { YearMonth }

const earth_radius_km = 6371.0

pub data Position { latitude: F64, longitude: F64 }

// Stations with the same `benchmark` are leveled from one mark, so their zeros can move together.
// One that `is_steady` has been marked by the analyst, who knows that its zero has held.
pub data Station {
  name: Text,
  levels: List<Int?>,
  position: Position? = none,
  benchmark: Text = "",
  is_steady: Bool = false,
}

// A note may date from before or after the levels.
pub data Note { station: Size, month: Int, text: Text }

pub data Network { start: YearMonth, months: Size, stations: List<Station>, notes: List<Note> = [] }
  where months >= 2
    and stations.size >= 2
    and stations.all(station => station.levels.size == months)
    and notes.all(note => note.station < stations.size)

pub Network is Json

pub fn Network.name(self, station: Int) -> Str { @stations[station].name }

pub fn Network.date(self, month: Int) -> YearMonth {
  @start.plus_months(month) else panic("every month that's loaded has a date")
}

pub fn Network.steady_stations(self) -> List<Int> {
  claim every at: Int {
    result.has(at) == (0 <= at < @stations.size and @stations[at].is_steady)
  }

  List.filled_by(@stations.size, at => at).filter(at => @stations[at].is_steady)
}

pub fn Network.has_positions(self) -> Bool {
  @stations.all(station => station.position is not none)
}

pub fn Network.kilometers_between(self, one: Int, other: Int) -> F64? {
  (from, to) = (try @stations[one].position, try @stations[other].position)
  north = ((to.latitude - from.latitude).to_radians() / 2.0).sin()
  east = ((to.longitude - from.longitude).to_radians() / 2.0).sin()
  narrowing = from.latitude.to_radians().cos() * to.latitude.to_radians().cos()
  2.0 * earth_radius_km * min(1.0, north * north + narrowing * east * east).sqrt().asin()
}
