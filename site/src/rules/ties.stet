// Which stations aren't independent, because one's readings were copied from the other's, or both
// are leveled from one benchmark.
import ./network { Network, Station }
import ./rounding { is_rounded_from, widest_rounding }
import ./steps { Step }

pub const least_shared_months = 24

// A year that was copied within this many months of a step may have brought the step with it.
const copy_reach = 24

// Telling a copy takes a pass over two whole records, so it's done once. For each station,
// `records` lists the station itself and the others that have the same record.
pub type Ties { pub readonly stations: List<Station>, records: List<List<Int>> }
  claim @records.size == @stations.size
  claim every one, ours in @stations {
    every other, theirs in @stations {
      if one == other or is_close_copy(ours.levels, theirs.levels) { @records[one].has(other) }
    }
  }

pub fn Ties.new(network: Network) -> Ties {
  claim identical(result.stations, network.stations)

  stations = network.stations
  sources = List.filled_by(stations.size, one => sources_of(stations, one))
  Ties { stations, records: List.filled_by(stations.size, one => with_common_source(sources, one)) }
}

// The station itself, and those that its record may have been copied from.
fn sources_of(stations: [Station], one: Int) -> List<Int> {
  require 0 <= one < stations.size
  claim every other, theirs in stations {
    if one == other or is_close_copy(stations[one].levels, theirs.levels) { result.has(other) }
  }

  var found = List<Int>()
  for other, theirs in stations {
    if one == other or is_copy_of(stations[one].levels, theirs.levels) { found.push(other) }
  }

  found
}

// Two copies that were rounded in different ways are only told by the record that they came from.
fn with_common_source(sources: [List<Int>], one: Int) -> List<Int> {
  require 0 <= one < sources.size
  claim every other, theirs in sources {
    if sources[one].has(other) and theirs.has(other) { result.has(other) }
  }

  var found = List<Int>()
  for other, theirs in sources {
    if theirs.any(source => sources[one].has(source)) { found.push(other) }
  }

  found
}

// Whether a step in one station's record can be told without relying on the other's.
pub fn Ties.are_independent(self, one: Int, other: Int, step: Step) -> Bool {
  claim if result {
    one != other and have_separate_sources(@stations, one, other, step)
  }

  not @are_tied(one, other)
    and not @share_year(one, other, step.earliest - copy_reach, step.month + copy_reach)
}

// Whether two stations depend on each other at every date.
pub fn Ties.are_tied(self, one: Int, other: Int) -> Bool {
  one == other or @share_record(one, other) or @share_benchmark(one, other)
}

pub fn Ties.are_ever_related(self, one: Int, other: Int) -> Bool {
  @are_tied(one, other) or @share_year(one, other, 0, @stations[one].levels.size)
}

pub spec fn have_separate_sources(stations: [Station], one: Int, other: Int, step: Step) -> Bool {
  opaque

  stations.get(one) is some(ours)
    and stations.get(other) is some(theirs)
    and not is_close_copy(ours.levels, theirs.levels)
    and not is_copied_near(ours.levels, theirs.levels, step)
    and not rest_on_one_benchmark(stations, one, other)
}

// A copy of a record rests on the original's benchmark, whichever is listed for it.
pub fn Ties.share_benchmark(self, one: Int, other: Int) -> Bool {
  claim if rest_on_one_benchmark(@stations, one, other) { result }

  @records[one].any(ours => {
    name = @stations[ours].benchmark[..]
    name != "" and @records[other].any(theirs => @stations[theirs].benchmark == name)
  })
}

pub fn Ties.share_record(self, one: Int, other: Int) -> Bool { @records[one].has(other) }

// Two records share two years of readings, and in all that they share, one is at most a millimeter
// from the other, once it's moved to the same zero.
spec fn is_close_copy(ours: [Int?], theirs: [Int?]) -> Bool {
  ours.size == theirs.size
    and count_shared(ours, theirs, ours.size) >= 24
    and every one in 0..ours.size {
      every other in 0..ours.size {
        if ours[one] is some(a)
            and theirs[one] is some(b)
            and ours[other] is some(c)
            and theirs[other] is some(d) {
          (a - b) - (c - d) <= 2
        }
      }
    }
}

// Two stations are leveled from one benchmark, or are close copies of two that are.
spec fn rest_on_one_benchmark(stations: [Station], one: Int, other: Int) -> Bool {
  0 <= one < stations.size and 0 <= other < stations.size and any ours, first in stations {
    any theirs, second in stations {
      first.benchmark != ""
        and first.benchmark == second.benchmark
        and (one == ours or is_close_copy(stations[one].levels, first.levels))
        and (other == theirs or is_close_copy(stations[other].levels, second.levels))
    }
  }
}

// For a whole year within two years of a step, two records differ by the same amount every month.
spec fn is_copied_near(ours: [Int?], theirs: [Int?], step: Step) -> Bool {
  any start in step.earliest - 24..=step.month + 12 { is_copied_year(ours, theirs, start) }
}

spec fn is_copied_year(ours: [Int?], theirs: [Int?], start: Int) -> Bool {
  0 <= start <= min(ours.size, theirs.size) - 12 and every month in start..start + 12 {
    ours[month] is some(a)
      and theirs[month] is some(b)
      and ours[start] is some(c)
      and theirs[start] is some(d)
      and a - b == c - d
  }
}

spec fn count_shared(ours: [Int?], theirs: [Int?], months: Int) -> Int {
  claim 0 <= result <= max(0, months)

  if months <= 0 { return 0 }
  count_shared(ours, theirs, months - 1)
    + Int(ours.get(months - 1) is some(some(_)) and theirs.get(months - 1) is some(some(_)))
}

fn is_copy_of(ours: [Int?], theirs: [Int?]) -> Bool {
  require ours.size == theirs.size
  claim if is_close_copy(ours, theirs) { result }

  keep_in_step(ours, theirs)
    or (wander(ours, theirs) is some(width)
      and (width <= 2 or is_rounded_from(ours, theirs, width)))
}

// How far the difference between two records ranges. It's none if that's further than any rounding
// could make it, or if they share too few months.
fn wander(ours: [Int?], theirs: [Int?]) -> Int? {
  require ours.size == theirs.size
  claim if is_close_copy(ours, theirs) { result is some(width) and width <= 2 }

  var shared = 0, low = 0, high = 0
  for month in 0..ours.size {
    invariant if shared > 0 { has_gap(ours, theirs, low) and has_gap(ours, theirs, high) }

    gap = (ours[month] else continue) - (theirs[month] else continue)
    (low, high) = if shared == 0 { (gap, gap) } else { (min(low, gap), max(high, gap)) }
    shared += 1
    if high - low > widest_rounding { return none }
  }

  if shared < least_shared_months { none } else { high - low }
}

spec fn has_gap(ours: [Int?], theirs: [Int?], gap: Int) -> Bool {
  any month in 0..min(ours.size, theirs.size) {
    ours[month] is some(a) and theirs[month] is some(b) and gap == a - b
  }
}

// Two real gauges never keep exactly in step. If they do nine months in ten, one is a copy of the
// other, perhaps from a different zero.
fn keep_in_step(ours: [Int?], theirs: [Int?]) -> Bool {
  var shared = 0, changes = 0, last_gap: Int? = none, settled_gap: Int? = none
  for month in 0..ours.size {
    gap = (ours[month] else continue) - (theirs[month] else continue)
    shared += 1

    // Coming back into step after an edited month isn't another change.
    if last_gap == gap { settled_gap = gap }
    if last_gap != gap and settled_gap != gap { changes += 1 }
    last_gap = gap
    if 10 * changes > ours.size { return false }
  }

  shared >= least_shared_months and 10 * changes <= shared
}

// Whether two records keep exactly in step for twelve readings running, between two months. They do
// where a gap in one was filled from the other.
fn Ties.share_year(self, one: Int, other: Int, from: Int, to: Int) -> Bool {
  claim every start in from..=to - 12 {
    if is_copied_year(@stations[one].levels, @stations[other].levels, start) { result }
  }

  (ours, theirs) = (@stations[one].levels[..], @stations[other].levels[..])
  var run = 0, last_gap: Int? = none
  for month in max(0, from)..min(ours.size, to) {
    invariant 0 <= run < 12
    invariant every start in from..month {
      if is_copied_year(ours, theirs, start) {
        run >= month - start
          and ours[start] is some(a)
          and theirs[start] is some(b)
          and last_gap is some(last)
          and last == a - b
      }
    }

    gap = (ours[month] else continue) - (theirs[month] else continue)
    run = if last_gap == gap { run + 1 } else { 1 }
    last_gap = gap
    if run == 12 { return true }
  }

  false
}

pub spec fn has_no_copies(ties: Ties, stations: [Int]) -> Bool {
  every later in 0..stations.size {
    every earlier in 0..later { not ties.share_record(stations[earlier], stations[later]) }
  }
}

// How many different records some stations have between them.
pub fn Ties.count_records(self, stations: [Int]) -> Int {
  claim min(1, stations.size) <= result <= stations.size
  claim if has_no_copies(self, stations) { result == stations.size }

  var count = 0
  for at, station in stations {
    if not stations[..at].any(earlier => @share_record(earlier, station)) { count += 1 }
  }

  count
}
