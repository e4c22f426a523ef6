// What a neighbor says of a station's step: that it saw it, that it kept level with the station, or
// that it can't tell. The vote, the marks, the warnings and the evidence all ask here. Throughout,
// `pair` is one of the station's, and `step` is a change in the station's level.
import ./histories { History, histories_of }
import ./pairs { Pair }
import ./search { change_across_step }
import ./series { count_readings }
import ./sightings { Sighting, is_seen_in, reports }
import ./steps { Step, agree, coincide }
import ./stretches { can_judge, has_readings_round, least_readings, reach }
import ./ties { Ties }

// A network's pairs, with the ties between its stations and each one's history. The marks are kept
// apart, since the blames are worked out both with them and without.
pub type Survey {
  pub readonly ties: Ties,
  pub readonly pairs: List<Pair>,
  histories: List<History>,
}

pub fn Survey.new(take ties: Ties, take pairs: List<Pair>) -> Survey {
  claim identical(result.ties, old ties) and identical(result.pairs, old pairs)

  histories = histories_of(ties, pairs)
  Survey { ties, pairs, histories }
}

// Whether a pair has too few readings between a station's step and another of them, to tell the two
// apart. It then has no say in either.
pub fn Survey.is_blind_to(self, pair: Pair, station: Int, step: Step) -> Bool {
  @histories[station].with_adjacent(step).any(((one, other)) => runs_together(pair, one, other))
}

// Whether it has too few between a station's gap and one of the station's steps.
pub fn Survey.is_blind_beside(self, pair: Pair, station: Int, gap: Step) -> Bool {
  @histories[station].steps.any(it => not coincide(it, gap) and runs_together(pair, it, gap))
}

// Noise moves a step's date from pair to pair, so the pair's own dates count too.
fn runs_together(pair: Pair, one: Step, other: Step) -> Bool {
  var from = min(one.earliest, other.earliest), to = max(one.month, other.month)
  for step in pair.steps {
    if coincide(step, one) or coincide(step, other) {
      (from, to) = (min(from, step.month), max(to, step.earliest))
    }
  }

  var count = 0
  for level in pair.difference[from..to] {
    if level is not none { count += 1 }
    if count == least_readings { return false }
  }

  true
}

// The sightings that may back a blame.
pub fn Survey.usable_sightings(self) -> List<Sighting> {
  claim every seen in result { is_seen_in(@pairs, seen) and is_usable(self, seen) }

  var usable = List<Sighting>()
  for pair in @pairs {
    for step in pair.steps {
      ends = Sighting { station: pair.first, neighbor: pair.second, step }.both_ends()
      usable += ends.filter(it => not @is_blind_to(pair, it.station, step))
    }
  }

  usable
}

pub spec fn is_usable(survey: Survey, seen: Sighting) -> Bool {
  any pair in survey.pairs {
    any step in pair.steps {
      reports(seen, pair, step) and not survey.is_blind_to(pair, seen.station, step)
    }
  }
}

// Whether a pair shows the station moving at a step's date, by an amount that `suits`.
pub fn Survey.sees(self, pair: Pair, station: Int, step: Step, suits: fn(Int) -> Bool) -> Bool {
  pair.steps.any(
    seen => coincide(seen, step)
      and not @is_blind_to(pair, station, seen)
      and suits(pair.step_from(station, seen).millimeters)
  )
}

// Whether a pair is another of the sighting's station, and one of these steps of it agrees.
pub fn confirms(pair: Pair, steps: [Step], seen: Sighting) -> Bool {
  pair.has(seen.station)
    and not pair.has(seen.neighbor)
    and steps.any(step => agree(pair.step_from(seen.station, step), seen.step))
}

// The neighbors whose readings can tell how far the station moved.
pub fn Survey.comparable_neighbors(self, station: Int, step: Step) -> List<Int> {
  @pairs
    .filter(pair => pair.has(station) and @change_at(pair, station, step) is not none)
    .map(pair => pair.other_than(station))
}

// The independent neighbors that kept level with the station.
pub fn Survey.dissenters(self, station: Int, step: Step) -> List<Int> {
  claim result == level_neighbors(self, @pairs, station, step)

  var neighbors = List<Int>()
  for at, pair in @pairs {
    invariant neighbors == level_neighbors(self, @pairs[..at], station, step)

    if @speaks_against(pair, station, step) { neighbors.push(pair.other_than(station)) }
  }

  neighbors
}

fn Survey.speaks_against(self, pair: Pair, station: Int, step: Step) -> Bool {
  claim result == kept_level(self, pair, station, step)

  pair.has(station)
    and @ties.are_independent(pair.first, pair.second, step)
    and @stays_level(pair, station, step)
}

// Whether a pair was placed to show the step, and shows none.
pub fn Survey.stays_level(self, pair: Pair, station: Int, step: Step) -> Bool {
  not pair.steps.any(seen => coincide(seen, step))
    and not pair.doubtful.any(seen => coincide(seen, step))
    and can_judge(pair.difference, step.month)
    and pair.smallest_step <= step.millimeters.abs()
    and @falls_short_of(pair, station, step)
}

// A gap or a short record can hide a step from the search, so finding none isn't enough. The
// readings on either side have to be compared, and fall clearly short of it. Nor may they move as
// far as those of a neighbor that agrees with it.
fn Survey.falls_short_of(self, pair: Pair, station: Int, step: Step) -> Bool {
  change = @change_at(pair, station, step) else return false
  agreeing = @histories[station].steps.filter(it => agree(it, step))
  5 * change.abs() < 4 * step.millimeters.abs()
    and agreeing.all(it => change.abs() < it.millimeters.abs())
}

// How far the difference moves at a station's step, between the pair's own steps and those of the
// station's that two neighbors saw. It's none if the readings can't tell.
fn Survey.change_at(self, pair: Pair, station: Int, step: Step) -> Int? {
  if @is_blind_to(pair, station, step) { return none }
  others = @histories[station].with_adjacent(step).map(((_, other)) => other)
  agreed = others.filter(one => others.count(other => agree(one, other)) >= 2)
  months = (pair.steps + agreed).map(it => Int(it.month)).sorted()
  change = try change_across_step(pair.straight, months, step)

  // A step in a gap can be taken for bends at its two ends, so there the larger change counts.
  nearby = pair.difference[max(0, step.month - 12)..].first_items(24)
  if pair.straight == pair.difference or 2 * count_readings(nearby) > nearby.size { return change }
  as_read = try change_across_step(pair.difference, months, step)
  if as_read.abs() > change.abs() { as_read } else { change }
}

pub table Stance | label: Str {
  witness        | "Agrees"
  echo           | "Agrees, but isn't independent"
  stepped        | "Sees a step"
  related        | "Isn't independent"
  differs        | "Doesn't agree"
  level          | "Sees no step"
  silent         | "Too many months missing"
  noisy          | "Too noisy to tell"
}

// `millimeters` is the step in the station's level less this neighbor's, if there is one. If the
// step fell in the neighbor's gap, `between` has the months of the readings on either side of it.
pub data Testimony {
  key neighbor: Int,
  stance: Stance,
  millimeters: Int? = none,
  between: (Int, Int)? = none,
}

// What a neighbor says of a step that it doesn't back. If the station `is_blamed`, a blind
// neighbor's own step is a sum of the station's, and isn't shown.
pub fn Survey.testify(
  self,
  pair: Pair,
  station: Int,
  step: Step,
  is_blamed: Bool = false,
) -> Testimony {
  neighbor = pair.other_than(station)
  is_blind = @is_blind_to(pair, station, step)
  if is_blind and is_blamed { return Testimony { neighbor, stance: :silent } }
  if pair.steps.first_where(it => coincide(it, step)) is some(seen) {
    return @report(neighbor, :stepped, pair.step_from(station, seen))
  }

  stance: Stance = if not @ties.are_independent(pair.first, pair.second, step) {
    :related
  } else if @stays_level(pair, station, step) {
    :level
  } else if is_blind or not is_well_read(pair.difference, step.month) {
    :silent
  } else {
    :noisy
  }

  Testimony { neighbor, stance }
}

// What a neighbor says of a step that it has `seen`.
pub fn Survey.report(self, neighbor: Int, stance: Stance, seen: Step) -> Testimony {
  was_out = @ties.stations[neighbor].levels[seen.earliest..seen.month].any(level => level is none)
  between = if was_out { some((seen.earliest - 1, Int(seen.month))) } else { none }
  Testimony { neighbor, stance, millimeters: seen.millimeters, between }
}

// With over a third of the months in reach missing, the gaps are the likelier reason.
fn is_well_read(series: [Int?], month: Int) -> Bool {
  nearby = series[max(0, month - reach)..min(series.size, month + reach)]
  can_judge(series, month) and 3 * count_readings(nearby) >= 2 * nearby.size
}

// The rule for keeping level, which the claims about blames and refuted steps rest on.
pub spec fn level_neighbors(survey: Survey, pairs: [Pair], station: Int, step: Step) -> [Int] {
  pairs
    .filter(pair => kept_level(survey, pair, station, step))
    .map(pair => if pair.second == station { Int(pair.first) } else { Int(pair.second) })
}

// Only an independent neighbor has a vote.
spec fn kept_level(survey: Survey, pair: Pair, station: Int, step: Step) -> Bool {
  (pair.first == station or pair.second == station)
    and survey.ties.are_independent(pair.first, pair.second, step)
    and shows_no_sign_of(survey, pair, station, step)
}

// A pair had the readings to show a step of this size, and has no sign of one.
pub spec fn shows_no_sign_of(survey: Survey, pair: Pair, station: Int, step: Step) -> Bool {
  every seen in pair.steps + pair.doubtful {
    seen.earliest - step.month > 6 or step.earliest - seen.month > 6
  }
    and has_readings_round(pair.difference, step.month)
    and pair.smallest_step <= step.millimeters.abs()
    and not survey.is_blind_to(pair, station, step)
    and survey.falls_short_of(pair, station, step)
}
