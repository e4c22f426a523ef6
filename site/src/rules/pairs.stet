// Two neighbors compared, and their steps as each of them sees them.
import ./network { Station }
import ./rounding { exceeds_rounding, grain_of, outgrows_rounding }
import ./search { Found, change_across_step, rests_on_readings, search }
import ./series
import ./sightings { Sighting }
import ./steps { Step, agree, coincide }
import ./stretches { can_judge, least_readings }

// `difference` is the first station's level less the second's, and changes are measured in
// `straight`, which is that without its bends. A step that rounding could account for is
// `doubtful`, like one that noise could. `cuts` has every month that the search tried, and `grain`
// is the most millimeters that either station's readings were rounded to. `own_steps` has the
// steps that may be either station's own, pair by pair and in order of time.
pub data Pair {
  first: Size,
  second: Size,
  difference: List<Int?>,
  straight: List<Int?>,
  steps: List<Step>,
  doubtful: List<Step>,
  smallest_step: Int,
  cuts: List<Int>,
  grain: Int,
  own_steps: List<Sighting> = [],
}

// A pair has its own two stations' difference, and its steps rest on that.
pub spec fn is_made_from(pair: Pair, levels: [List<Int?>]) -> Bool {
  pair.first < levels.size
    and pair.second < levels.size
    and series.is_difference(pair.difference, levels[pair.first], levels[pair.second])
    and every step in pair.steps {
      rests_on_readings(pair.difference, step) and step.millimeters.abs() >= 10
    }
    and every per_year: Int {
      if series.only_drifts(pair.difference, per_year) { pair.steps.is_empty() }
    }
    and has_no_false_bends(pair)
}

// A difference that only drifts and follows the seasons is measured as it is.
pub spec fn has_no_false_bends(pair: Pair) -> Bool {
  every per_year: Int {
    if series.only_drifts(pair.difference, per_year) { pair.straight == pair.difference }
  }
}

// `levels` has the corrected records, and `stations` has them as they were loaded.
pub fn Pair.new(first: Size, second: Size, levels: [List<Int?>], stations: [Station]) -> Pair {
  require first < stations.size and second < stations.size
  claim result.first == first and result.second == second and is_made_from(result, levels)
  claim every step in result.steps {
    outgrows_rounding(stations[first].levels, step)
      and outgrows_rounding(stations[second].levels, step)
  }

  difference = series.difference(levels[first], levels[second])
  grain = max(grain_of(stations[first].levels), grain_of(stations[second].levels))
  Found { steps, doubtful, smallest_step, cuts, straight } = search(difference, grain: grain)
  clear = steps.filter(
    step => exceeds_rounding(stations[first].levels, step)
      and exceeds_rounding(stations[second].levels, step)
  )
  rounded = steps.filter(step => not clear.has(step))
  Pair {
    first,
    second,
    difference,
    straight,
    steps: clear,
    doubtful: doubtful + rounded,
    smallest_step,
    cuts,
    grain,
  }
}

pub fn Pair.has(self, station: Int) -> Bool { @first == station or @second == station }

pub fn Pair.other_than(self, station: Int) -> Int {
  if @first == station { @second } else { @first }
}

// Whether the pair was placed to show a station's step, and shows none.
pub fn Pair.stays_level_at(self, station: Int, step: Step) -> Bool {
  not @steps.any(seen => coincide(seen, step))
    and not @doubtful.any(seen => coincide(seen, step))
    and can_judge(@difference, step.month)
    and @smallest_step <= step.millimeters.abs()
    and @falls_short_of(station, step)
}

// A gap or a short record can hide a step from the search, so finding none isn't enough. The
// readings on either side have to be compared, and fall clearly short of it. Nor may they move as
// far as those of a neighbor that agrees with it. `step` is a change in this station's level.
pub fn Pair.falls_short_of(self, station: Int, step: Step) -> Bool {
  change = @change_at(station, step) else return false
  agreeing = @own_steps.filter(it => it.station == station and agree(it.step, step))
  5 * change.abs() < 4 * step.millimeters.abs()
    and agreeing.all(it => change.abs() < it.step.millimeters.abs())
}

// How far the difference moves at a station's step, between the pair's own steps and those of the
// station's that two neighbors saw. It's none if the readings can't tell.
pub fn Pair.change_at(self, station: Int, step: Step) -> Int? {
  if @is_blind_to(station, step) { return none }
  others = @steps_with(station, step).map(((_, other)) => other)
  agreed = others.filter(one => others.count(other => agree(one, other)) >= 2)
  months = (@steps + agreed).map(it => Int(it.month)).sorted()
  change = try change_across_step(@straight, months, step)

  // A step in a gap can be taken for bends at its two ends, so there the larger change counts.
  nearby = @difference[max(0, step.month - 12)..].first_items(24)
  if @straight == @difference or 2 * series.count_readings(nearby) > nearby.size { return change }
  as_read = try change_across_step(@difference, months, step)
  if as_read.abs() > change.abs() { as_read } else { change }
}

// Whether the pair has too few readings between a station's step and another of them, to tell the
// two apart. It then has no say in either.
pub fn Pair.is_blind_to(self, station: Int, step: Step) -> Bool {
  @steps_with(station, step).any(((one, other)) => @runs_together(one, other))
}

// Whether it has too few between the span of a station's gap and one of the station's steps.
pub fn Pair.is_blind_beside(self, station: Int, gap: Step) -> Bool {
  @own_steps.any(
    it => it.station == station and not coincide(it.step, gap) and @runs_together(it.step, gap)
  )
}

// A station's step as each neighbor saw it, with the one before or after it that the same neighbor
// saw. So there was time between the two for a lasting level.
fn Pair.steps_with(self, station: Int, step: Step) -> List<(Step, Step)> {
  var found = List<(Step, Step)>()
  for at in 1..@own_steps.size {
    (one, next) = (@own_steps[at - 1], @own_steps[at])
    if one.station != station or (next.station, next.neighbor) != (one.station, one.neighbor) {
      continue
    }

    if coincide(one.step, step) { found.push((one.step, next.step)) }
    if coincide(next.step, step) { found.push((next.step, one.step)) }
  }

  found
}

// Noise moves a step's date from pair to pair, so the pair's own dates count too.
fn Pair.runs_together(self, one: Step, other: Step) -> Bool {
  var from = min(one.earliest, other.earliest), to = max(one.month, other.month)
  for step in @steps {
    if coincide(step, one) or coincide(step, other) {
      (from, to) = (min(from, step.month), max(to, step.earliest))
    }
  }

  var count = 0
  for level in @difference[from..to] {
    if level is not none { count += 1 }
    if count == least_readings { return false }
  }

  true
}

// The same pair with `station` first, so that a rise at that station is a rise in the difference.
pub fn Pair.seen_from(self, station: Int) -> Pair {
  claim if station == @second {
    result.first == @second
      and result.second == @first
      and result.difference.size == @difference.size
      and every month, entry in @difference {
        if entry is some(gap) {
          result.difference[month] is some(turned) and turned == -gap
        } else {
          result.difference[month] is none
        }
      }
  } else {
    result == self
  }

  if station != @second { return self }
  Pair {
    first: @second,
    second: @first,
    difference: @difference.map(gap => gap.map(it => -it)),
    straight: @straight.map(gap => gap.map(it => -it)),
    steps: @steps.map(step => step.reversed()),
    doubtful: @doubtful.map(step => step.reversed()),
    smallest_step: @smallest_step,
    cuts: @cuts,
    grain: @grain,
    own_steps: @own_steps,
  }
}

// One of the pair's steps, as a change in this station's level.
pub fn Pair.step_from(self, station: Int, step: Step) -> Step {
  if station == @first { step } else { step.reversed() }
}
