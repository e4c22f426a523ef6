// Two neighbors compared, and their steps as each of them sees them.
import ./network { Station }
import ./rounding { exceeds_rounding, grain_of, outgrows_rounding }
import ./search { Found, rests_on_readings, search }
import ./series
import ./steps { Step }

// `difference` is the first station's level less the second's, and changes are measured in
// `straight`, which is that without its bends. A step that rounding could account for is
// `doubtful`, like one that noise could. `cuts` has every month that the search tried, and `grain`
// is the most millimeters that either station's readings were rounded to.
pub data Pair {
  first: Size,
  second: Size,
  difference: List<Int?>,
  straight: List<Int?>,
  steps: List<Step>,
  doubtful: List<Step>,
  smallest_step: Int,
  cuts: List<Int>,
  grain: Int,
}

// A pair has its own two stations' difference, and its steps rest on that.
pub spec fn is_made_from(pair: Pair, levels: [List<Int?>]) -> Bool {
  pair.first < levels.size
    and pair.second < levels.size
    and series.is_difference(pair.difference, levels[pair.first], levels[pair.second])
    and every step in pair.steps {
      rests_on_readings(pair.difference, step) and step.millimeters.abs() >= 10
    }
    and every per_year: Int {
      if series.only_drifts(pair.difference, per_year) { pair.steps.is_empty() }
    }
    and has_no_false_bends(pair)
}

// A difference that only drifts and follows the seasons is measured as it is.
pub spec fn has_no_false_bends(pair: Pair) -> Bool {
  every per_year: Int {
    if series.only_drifts(pair.difference, per_year) { pair.straight == pair.difference }
  }
}

// `levels` has the corrected records, and `stations` has them as they were loaded.
pub fn Pair.new(first: Size, second: Size, levels: [List<Int?>], stations: [Station]) -> Pair {
  require first < stations.size and second < stations.size
  claim result.first == first and result.second == second and is_made_from(result, levels)
  claim every step in result.steps {
    outgrows_rounding(stations[first].levels, step)
      and outgrows_rounding(stations[second].levels, step)
  }

  difference = series.difference(levels[first], levels[second])
  grain = max(grain_of(stations[first].levels), grain_of(stations[second].levels))
  Found { steps, doubtful, smallest_step, cuts, straight } = search(difference, grain: grain)
  clear = steps.filter(
    step => exceeds_rounding(stations[first].levels, step)
      and exceeds_rounding(stations[second].levels, step)
  )
  rounded = steps.filter(step => not clear.has(step))
  Pair {
    first,
    second,
    difference,
    straight,
    steps: clear,
    doubtful: doubtful + rounded,
    smallest_step,
    cuts,
    grain,
  }
}

pub fn Pair.has(self, station: Int) -> Bool { @first == station or @second == station }

pub fn Pair.other_than(self, station: Int) -> Int {
  if @first == station { @second } else { @first }
}

// The same pair with `station` first, so that a rise at that station is a rise in the difference.
pub fn Pair.seen_from(self, station: Int) -> Pair {
  claim if station == @second {
    result.first == @second
      and result.second == @first
      and result.difference.size == @difference.size
      and every month, entry in @difference {
        if entry is some(gap) {
          result.difference[month] is some(turned) and turned == -gap
        } else {
          result.difference[month] is none
        }
      }
  } else {
    result == self
  }

  if station != @second { return self }
  Pair {
    first: @second,
    second: @first,
    difference: @difference.map(gap => gap.map(it => -it)),
    straight: @straight.map(gap => gap.map(it => -it)),
    steps: @steps.map(step => step.reversed()),
    doubtful: @doubtful.map(step => step.reversed()),
    smallest_step: @smallest_step,
    cuts: @cuts,
    grain: @grain,
  }
}

// One of the pair's steps, as a change in this station's level.
pub fn Pair.step_from(self, station: Int, step: Step) -> Step {
  if station == @first { step } else { step.reversed() }
}
