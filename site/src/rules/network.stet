// The stations as they were loaded. Elsewhere a station is known by its position in the list, and a
// month by how long it comes after `start`.
import json { Json }
import time { YearMonth }
import ./series { count_readings, difference }
import ./steps { Step }

const neighbors_each = 4
const least_shared_months = 24
const earth_radius_km = 6371.0

pub data Position { latitude: F64, longitude: F64 }

// Stations with the same `benchmark` are leveled from one mark, so their zeros can move together.
pub data Station {
  name: Text,
  levels: List<Int?>,
  position: Position? = none,
  benchmark: Text = "",
}

// A note may date from before or after the levels.
pub data Note { station: Size, month: Int, text: Text }

pub data Network { start: YearMonth, months: Size, stations: List<Station>, notes: List<Note> = [] }
  where months >= 2
    and stations.size >= 2
    and stations.all(station => station.levels.size == months)
    and notes.all(note => note.station < stations.size)

pub Network is Json

pub fn Network.name(self, station: Int) -> Str { @stations[station].name }

pub fn Network.date(self, month: Int) -> YearMonth {
  @start.plus_months(month) else panic("every month that's loaded has a date")
}

// Whether a step in one station's record can be told without relying on the other's.
pub fn Network.are_independent(self, one: Int, other: Int) -> Bool {
  claim if result { one != other }
  claim if result and @stations[one].benchmark != "" {
    @stations[one].benchmark != @stations[other].benchmark
  }

  claim if result {
    not is_exact_copy(@stations[one].levels, @stations[other].levels)
  }

  one != other and not @share_benchmark(one, other) and not @share_record(one, other)
}

pub fn Network.share_benchmark(self, one: Int, other: Int) -> Bool {
  @stations[one].benchmark != "" and @stations[one].benchmark == @stations[other].benchmark
}

// Two records share two years of readings, and differ by the same amount in all that they share.
pub spec fn is_exact_copy(ours: [Int?], theirs: [Int?]) -> Bool {
  count_shared(ours, theirs, ours.size) >= 24 and every one in 0..ours.size {
    every other in 0..ours.size {
      if ours[one] is some(a)
          and theirs[one] is some(b)
          and ours[other] is some(c)
          and theirs[other] is some(d) {
        a - b == c - d
      }
    }
  }
}

// Two stations are leveled from one benchmark, or are exact copies of two that are.
pub spec fn rest_on_one_benchmark(stations: [Station], one: Int, other: Int) -> Bool {
  any ours, first in stations {
    any theirs, second in stations {
      first.benchmark != ""
        and first.benchmark == second.benchmark
        and (one == ours or is_exact_copy(stations[one].levels, first.levels))
        and (other == theirs or is_exact_copy(stations[other].levels, second.levels))
    }
  }
}

// For a whole year within two years of a step, two records differ by the same amount every month.
pub spec fn is_copied_near(ours: [Int?], theirs: [Int?], step: Step) -> Bool {
  any start in step.earliest - 24..=step.month + 12 { is_copied_year(ours, theirs, start) }
}

spec fn is_copied_year(ours: [Int?], theirs: [Int?], start: Int) -> Bool {
  0 <= start <= min(ours.size, theirs.size) - 12 and every month in start..start + 12 {
    ours[month] is some(a)
      and theirs[month] is some(b)
      and ours[start] is some(c)
      and theirs[start] is some(d)
      and a - b == c - d
  }
}

spec fn count_shared(ours: [Int?], theirs: [Int?], months: Int) -> Int {
  claim 0 <= result <= max(0, months)

  if months <= 0 { return 0 }
  count_shared(ours, theirs, months - 1)
    + Int(ours.get(months - 1) is some(some(_)) and theirs.get(months - 1) is some(some(_)))
}

// Two real gauges never keep exactly in step. If they do nine months in ten, one is a copy of the
// other, perhaps from a different zero.
pub fn Network.share_record(self, one: Int, other: Int) -> Bool {
  claim if is_exact_copy(@stations[one].levels, @stations[other].levels) { result }

  (ours, theirs) = (@stations[one].levels[..], @stations[other].levels[..])
  var shared = 0, changes = 0, last_gap: Int? = none
  for month in 0..@months {
    invariant if is_exact_copy(ours, theirs) { changes == Int(last_gap is not none) }
    invariant if last_gap is some(last) {
      any earlier in 0..month {
        ours[earlier] is some(a) and theirs[earlier] is some(b) and last == a - b
      }
    }

    gap = (ours[month] else continue) - (theirs[month] else continue)
    shared += 1
    if last_gap != gap { changes += 1 }
    last_gap = gap
    if 10 * changes > @months { return false }
  }

  shared >= least_shared_months and 10 * changes <= shared
}

pub spec fn has_no_copies(network: Network, stations: [Int]) -> Bool {
  every later in 0..stations.size {
    every earlier in 0..later { not network.share_record(stations[earlier], stations[later]) }
  }
}

// How many different records some stations have between them.
pub fn Network.count_records(self, stations: [Int]) -> Int {
  claim min(1, stations.size) <= result <= stations.size
  claim if has_no_copies(self, stations) { result == stations.size }

  var count = 0
  for at, station in stations {
    if not stations[..at].any(earlier => @share_record(earlier, station)) { count += 1 }
  }

  count
}

pub fn Network.has_positions(self) -> Bool {
  @stations.all(station => station.position is not none)
}

pub fn Network.kilometers_between(self, one: Int, other: Int) -> F64? {
  (from, to) = (try @stations[one].position, try @stations[other].position)
  north = ((to.latitude - from.latitude).to_radians() / 2.0).sin()
  east = ((to.longitude - from.longitude).to_radians() / 2.0).sin()
  narrowing = from.latitude.to_radians().cos() * to.latitude.to_radians().cos()
  2.0 * earth_radius_km * min(1.0, north * north + narrowing * east * east).sqrt().asin()
}

// Each station is paired with its four nearest, so one in a crowd may have more than four pairs.
pub fn Network.neighboring_pairs(self) -> List<(Size, Size)> {
  nearest = List.filled_by(@stations.size, station => @nearest_to(station))
  var pairs = List<(Size, Size)>()
  for first in 0..@stations.size {
    for second in first + 1..@stations.size {
      if nearest[first].has(second) or nearest[second].has(first) { pairs.push((first, second)) }
    }
  }

  pairs
}

// Without positions, the stations are taken to be listed in their order along the coast.
fn Network.nearest_to(self, station: Int) -> List<Int> {
  var others = List.filled_by(@stations.size, other => other)
  others.retain(other => other != station and @shared_months(station, other) >= least_shared_months)
  if @has_positions() {
    others.sort_by(other => @kilometers_between(station, other) else panic("both have positions"))
  } else {
    others.sort_by(other => (other - station).abs())
  }

  // A copy is compared too, but takes nobody's place.
  var nearest = List<Int>(), places = neighbors_each
  for other in others {
    if places == 0 { break }
    is_copy = @share_record(station, other) or nearest.any(it => @share_record(it, other))
    if not is_copy { places -= 1 }
    nearest.push(other)
  }

  nearest
}

fn Network.shared_months(self, one: Int, other: Int) -> Int {
  count_readings(difference(@stations[one].levels, @stations[other].levels))
}
