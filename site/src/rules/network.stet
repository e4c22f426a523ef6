// The stations as they were loaded. Elsewhere a station is known by its position in the list, and a
// month by how long it comes after `start`.
import json { Json }
import time { YearMonth }
import ./series { count_readings, difference }
import ./steps { Step }

const neighbors_each = 4
const least_shared_months = 24
const earth_radius_km = 6371.0

// A year that was copied within this many months of a step may have brought the step with it.
const copy_reach = 24

pub data Position { latitude: F64, longitude: F64 }

// Stations with the same `benchmark` are leveled from one mark, so their zeros can move together.
pub data Station {
  name: Text,
  levels: List<Int?>,
  position: Position? = none,
  benchmark: Text = "",
}

// A note may date from before or after the levels.
pub data Note { station: Size, month: Int, text: Text }

pub data Network { start: YearMonth, months: Size, stations: List<Station>, notes: List<Note> = [] }
  where months >= 2
    and stations.size >= 2
    and stations.all(station => station.levels.size == months)
    and notes.all(note => note.station < stations.size)

pub Network is Json

pub fn Network.name(self, station: Int) -> Str { @stations[station].name }

pub fn Network.date(self, month: Int) -> YearMonth {
  @start.plus_months(month) else panic("every month that's loaded has a date")
}

// Whether a step in one station's record can be told without relying on the other's.
pub fn Network.are_independent(self, one: Int, other: Int, step: Step) -> Bool {
  claim if result {
    one != other and have_separate_sources(@stations, one, other, step)
  }

  one != other
    and not @share_record(one, other)
    and not @share_year(one, other, step.earliest - copy_reach, step.month + copy_reach)
    and not @share_benchmark(one, other)
}

pub spec fn have_separate_sources(stations: [Station], one: Int, other: Int, step: Step) -> Bool {
  opaque

  stations.get(one) is some(ours)
    and stations.get(other) is some(theirs)
    and not is_exact_copy(ours.levels, theirs.levels)
    and not is_copied_near(ours.levels, theirs.levels, step)
    and not rest_on_one_benchmark(stations, one, other)
}

// A copy of a record rests on the original's benchmark, whichever is listed for it.
pub fn Network.share_benchmark(self, one: Int, other: Int) -> Bool {
  claim if rest_on_one_benchmark(@stations, one, other) { result }

  for ours, first in @stations {
    if first.benchmark == "" or not @is_same_gauge(one, ours) { continue }
    for theirs, second in @stations {
      if second.benchmark == first.benchmark and @is_same_gauge(other, theirs) { return true }
    }
  }

  false
}

fn Network.is_same_gauge(self, one: Int, other: Int) -> Bool {
  one == other or @share_record(one, other)
}

// Two records share two years of readings, and differ by the same amount in all that they share.
spec fn is_exact_copy(ours: [Int?], theirs: [Int?]) -> Bool {
  count_shared(ours, theirs, ours.size) >= 24 and every one in 0..ours.size {
    every other in 0..ours.size {
      if ours[one] is some(a)
          and theirs[one] is some(b)
          and ours[other] is some(c)
          and theirs[other] is some(d) {
        a - b == c - d
      }
    }
  }
}

// Two stations are leveled from one benchmark, or are exact copies of two that are.
spec fn rest_on_one_benchmark(stations: [Station], one: Int, other: Int) -> Bool {
  0 <= one < stations.size and 0 <= other < stations.size and any ours, first in stations {
    any theirs, second in stations {
      first.benchmark != ""
        and first.benchmark == second.benchmark
        and (one == ours or is_exact_copy(stations[one].levels, first.levels))
        and (other == theirs or is_exact_copy(stations[other].levels, second.levels))
    }
  }
}

// For a whole year within two years of a step, two records differ by the same amount every month.
spec fn is_copied_near(ours: [Int?], theirs: [Int?], step: Step) -> Bool {
  any start in step.earliest - 24..=step.month + 12 { is_copied_year(ours, theirs, start) }
}

spec fn is_copied_year(ours: [Int?], theirs: [Int?], start: Int) -> Bool {
  0 <= start <= min(ours.size, theirs.size) - 12 and every month in start..start + 12 {
    ours[month] is some(a)
      and theirs[month] is some(b)
      and ours[start] is some(c)
      and theirs[start] is some(d)
      and a - b == c - d
  }
}

spec fn count_shared(ours: [Int?], theirs: [Int?], months: Int) -> Int {
  claim 0 <= result <= max(0, months)

  if months <= 0 { return 0 }
  count_shared(ours, theirs, months - 1)
    + Int(ours.get(months - 1) is some(some(_)) and theirs.get(months - 1) is some(some(_)))
}

// Two real gauges never keep exactly in step. If they do nine months in ten, one is a copy of the
// other, perhaps from a different zero.
pub fn Network.share_record(self, one: Int, other: Int) -> Bool {
  claim if is_exact_copy(@stations[one].levels, @stations[other].levels) { result }

  (ours, theirs) = (@stations[one].levels[..], @stations[other].levels[..])
  var shared = 0, changes = 0, last_gap: Int? = none, settled_gap: Int? = none
  for month in 0..@months {
    invariant if is_exact_copy(ours, theirs) { changes == Int(last_gap is not none) }
    invariant if last_gap is some(last) {
      any earlier in 0..month {
        ours[earlier] is some(a) and theirs[earlier] is some(b) and last == a - b
      }
    }

    gap = (ours[month] else continue) - (theirs[month] else continue)
    shared += 1

    // Coming back into step after an edited month isn't another change.
    if last_gap == gap { settled_gap = gap }
    if last_gap != gap and settled_gap != gap { changes += 1 }
    last_gap = gap
    if 10 * changes > @months { return false }
  }

  shared >= least_shared_months and 10 * changes <= shared
}

// Whether two records keep exactly in step for twelve readings running, between two months. They do
// where a gap in one was filled from the other.
fn Network.share_year(self, one: Int, other: Int, from: Int, to: Int) -> Bool {
  claim every start in from..=to - 12 {
    if is_copied_year(@stations[one].levels, @stations[other].levels, start) { result }
  }

  (ours, theirs) = (@stations[one].levels[..], @stations[other].levels[..])
  var run = 0, last_gap: Int? = none
  for month in max(0, from)..min(@months, to) {
    invariant 0 <= run < 12
    invariant every start in from..month {
      if is_copied_year(ours, theirs, start) {
        run >= month - start
          and ours[start] is some(a)
          and theirs[start] is some(b)
          and last_gap is some(last)
          and last == a - b
      }
    }

    gap = (ours[month] else continue) - (theirs[month] else continue)
    run = if last_gap == gap { run + 1 } else { 1 }
    last_gap = gap
    if run == 12 { return true }
  }

  false
}

pub spec fn has_no_copies(network: Network, stations: [Int]) -> Bool {
  every later in 0..stations.size {
    every earlier in 0..later { not network.share_record(stations[earlier], stations[later]) }
  }
}

// How many different records some stations have between them.
pub fn Network.count_records(self, stations: [Int]) -> Int {
  claim min(1, stations.size) <= result <= stations.size
  claim if has_no_copies(self, stations) { result == stations.size }

  var count = 0
  for at, station in stations {
    if not stations[..at].any(earlier => @share_record(earlier, station)) { count += 1 }
  }

  count
}

pub fn Network.has_positions(self) -> Bool {
  @stations.all(station => station.position is not none)
}

pub fn Network.kilometers_between(self, one: Int, other: Int) -> F64? {
  (from, to) = (try @stations[one].position, try @stations[other].position)
  north = ((to.latitude - from.latitude).to_radians() / 2.0).sin()
  east = ((to.longitude - from.longitude).to_radians() / 2.0).sin()
  narrowing = from.latitude.to_radians().cos() * to.latitude.to_radians().cos()
  2.0 * earth_radius_km * min(1.0, north * north + narrowing * east * east).sqrt().asin()
}

// Each station is paired with its four nearest, so one in a crowd may have more than four pairs.
pub fn Network.neighboring_pairs(self) -> List<(Size, Size)> {
  nearest = List.filled_by(@stations.size, station => @nearest_to(station))
  var pairs = List<(Size, Size)>()
  for first in 0..@stations.size {
    for second in first + 1..@stations.size {
      if nearest[first].has(second) or nearest[second].has(first) { pairs.push((first, second)) }
    }
  }

  pairs
}

// Without positions, the stations are taken to be listed in their order along the coast.
fn Network.nearest_to(self, station: Int) -> List<Int> {
  var others = List.filled_by(@stations.size, other => other)
  others.retain(other => other != station and @shared_months(station, other) >= least_shared_months)
  if @has_positions() {
    others.sort_by(other => @kilometers_between(station, other) else panic("both have positions"))
  } else {
    others.sort_by(other => (other - station).abs())
  }

  // A copy is compared too, but takes nobody's place.
  var nearest = List<Int>(), places = neighbors_each
  for other in others {
    if places == 0 { break }
    is_copy = @share_record(station, other) or nearest.any(it => @share_record(it, other))
    if not is_copy { places -= 1 }
    nearest.push(other)
  }

  nearest
}

fn Network.shared_months(self, one: Int, other: Int) -> Int {
  count_readings(difference(@stations[one].levels, @stations[other].levels))
}
