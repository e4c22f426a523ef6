// Warns of a station that came back from a long gap at another level. Its pairs' drift has to be
// carried over years without a reading, so a warning is never a blame.
import ./blame { Blame }
import ./gaps { Gap, change_across, long_gaps }
import ./pairs { Pair, has_no_false_bends }
import ./search { can_show_step }
import ./series { median, only_drifts }
import ./sightings { Sighting, are_all_independent, independent_among }
import ./steps { Step, coincide }
import ./testimony { Survey }

const least_millimeters = 50

// `step` runs over the gap, to the first month back. `sightings` has the change against each
// neighbor that could be compared. Those that are `agreeing` go the same way as the step, and are
// large and clear enough. The `witnesses` are the independent ones among them.
pub data Warning {
  station: Size,
  step: Step,
  sightings: List<Sighting>,
  agreeing: List<Sighting>,
  witnesses: List<Sighting>,
}

// The rule: the station moved 50 mm or more, the same way, against two independent neighbors.
pub spec fn is_warranted(survey: Survey, warning: Warning) -> Bool {
  warning.witnesses.size >= 2
    and are_all_independent(survey.ties, warning.witnesses, warning.step)
    and every witness in warning.witnesses {
      witness.station == warning.station
        and witness.step.millimeters.abs() >= 50
        and (witness.step.millimeters > 0) == (warning.step.millimeters > 0)
        and does_more_than_drift(survey.pairs, witness)
    }
}

// A sighting's own two stations do more than drift apart and follow the seasons.
pub spec fn does_more_than_drift(pairs: [Pair], seen: Sighting) -> Bool {
  any pair in pairs {
    pair.has(seen.station)
      and seen.neighbor == pair.other_than(seen.station)
      and every per_year: Int { not only_drifts(pair.difference, per_year) }
  }
}

pub fn find_warnings(survey: Survey, blames: [Blame]) -> List<Warning> {
  proved require every pair in survey.pairs { has_no_false_bends(pair) }
  claim every warning in result { is_warranted(survey, warning) }
  claim every warning in result {
    survey.ties.stations.get(warning.station) is some(station)
      and station.levels.get(warning.step.month) is some(some(_))
  }

  var warnings = List<Warning>()
  for station in 0..survey.ties.stations.size {
    for gap in long_gaps(survey.ties.stations[station].levels) {
      step = step_across(gap, 0)
      if blames.any(it => it.station == station and coincide(it.step, step)) { continue }
      if not is_too_long(survey, station, gap) { continue }
      warnings.push(weigh(survey, station, gap) else continue)
    }
  }

  warnings
}

fn step_across(gap: Gap, millimeters: Int) -> Step {
  Step { earliest: gap.from, month: gap.back, millimeters }
}

// A blame takes two neighbors, and their own missing months shorten the gap that they can see over.
fn is_too_long(survey: Survey, station: Int, gap: Gap) -> Bool {
  2 > survey.pairs.count(
    pair => pair.has(station)
      and can_show_step(pair.difference, gap.back)
      and survey.ties.are_independent(pair.first, pair.second, step_across(gap, 0))
  )
}

fn weigh(survey: Survey, station: Size, gap: Gap) -> Warning? {
  proved require every pair in survey.pairs { has_no_false_bends(pair) }
  claim if result is some(warning) { is_warranted(survey, warning) }
  claim if result is some(warning) {
    warning.station == station and warning.step.month == gap.back
  }

  var sightings = List<Sighting>(), clear = List<Sighting>()
  for pair in survey.pairs {
    invariant every seen in clear {
      seen.station == station
        and (seen.step.millimeters == 0 or does_more_than_drift(survey.pairs, seen))
    }

    if not pair.has(station) or survey.is_blind_beside(pair, station, step_across(gap, 0)) {
      continue
    }

    change = change_across(pair.straight, gap, pair.cuts, pair.grain) else continue
    millimeters = if pair.first == station { change.millimeters } else { -change.millimeters }
    sighting = Sighting {
      station,
      neighbor: pair.other_than(station),
      step: step_across(gap, millimeters),
    }

    sightings.push(sighting)
    if F64(millimeters.abs()) >= change.doubt { clear.push(sighting) }
  }

  for rose in [true, false] {
    agreeing = clear.filter(it => has_moved(it.step, rose))
    witnesses = independent_among(survey.ties, agreeing, step_across(gap, 0))
    step = step_across(gap, median(witnesses.map(it => it.step.millimeters)))

    // A change that's large enough, but might be noise, counts for neither side.
    against = sightings
      .filter(
        it => not has_moved(it.step, rose)
          and survey.ties.are_independent(station, it.neighbor, step)
      )
      .map(it => Int(it.neighbor))
    if witnesses.size >= 2 and witnesses.size > survey.ties.count_records(against) {
      return Warning { station, step, sightings, agreeing, witnesses }
    }
  }

  none
}

pub fn has_moved(step: Step, rose: Bool) -> Bool {
  if rose { step.millimeters >= least_millimeters } else { step.millimeters <= -least_millimeters }
}
