// A pair's drift can change, as when the land under one gauge starts to sink. That's a bend in
// their difference, and no step, but measured against a single drift it looks like a staircase of
// them. So the readings are fitted with a line that may both jump and bend, and the bends are taken
// out.
import ./detrended { Detrended, Reading }
import ./drift { unevenness }
import ./lines { Line, Observation }
import ./series { only_drifts, spread }
import ./stretches { least_readings }

// What a turn adds to a fit's cost, where a reading that's one deviation out adds 1. Cheaper
// bends hide small shifts, and cheaper jumps cut ramps into steps, so try any change on both
// reliability.tests and bends.tests.
const jump_cost = 15.0
const bend_cost = 11.0

// The size of a likely bend, in millimeters a month.
const usual_bend = 1.5

// A jump is beyond doubt once a reading misses the line by more than seven deviations of its own
// noise and five of the line's level could explain. These are squared, as they multiply variances.
const noise_allowance = 7.0 * 7.0
const level_allowance = 5.0 * 5.0

// How many fits are followed that end in a bend, and how many that don't.
const most_bent = 16
const most_others = 6

// The series as it would be if its first drift had held.
pub fn straightened(series: [Int?], detrended: Detrended, grain: Int) -> List<Int?> {
  claim every per_year: Int {
    if only_drifts(series, per_year) { result == series }
  }

  // The seasons are only roughly known where many months are missing, and what's left of them can
  // pass for bends. So those have to show in the changes over whole years too.
  uneven = unevenness(series, 4 * detrended.stray)
  if uneven > 0.0
      and without_bends(series, detrended, grain) is some(straight)
      and unevenness(straight, 4 * detrended.stray) < uneven {
    return straight
  }

  series.list()
}

fn without_bends(series: [Int?], detrended: Detrended, grain: Int) -> List<Int?>? {
  // A bend that gains less than the noise in three years can't pass for a step, but may hide one.
  bends = bends_in(detrended.readings, detrended)
  if bends.all(it => 36.0 * it.per_month.abs() < F64(detrended.stray)) { return none }

  // Bends make the noise look larger than it is, so it's measured again without them.
  var straight = without(series, bends), stray = Int.max_value()
  loop {
    straighter = Detrended(straight, grain)
    if straighter.stray >= stray { return straight }
    stray = straighter.stray
    straight = without(series, bends_in(detrended.readings, straighter))
  }
}

// From `month` on, the series gains another `per_month` millimeters a month.
data Bend { month: Int, per_month: F64 }

fn without(series: [Int?], bends: [Bend]) -> List<Int?> {
  List.filled_by(series.size, month => {
    gained = bends.sum(bend => bend.per_month * F64(max(0, month - bend.month)))
    series[month].map(level => level - gained.round().to_int_clamped())
  })
}

// `before` is the line as it was known just before it jumped or bent.
data Turn { is_bend: Bool, month: Int, before: Line }

// One way to draw the line through the readings so far. The likeliest has the lowest cost. Two
// bends that were close together could stand in for a jump, so it can't bend until the reading
// numbered `may_bend_at`.
data Fit { line: Line, turns: List<Turn> = [], cost: F64 = 0.0, may_bend_at: Int }

// Goes through the months, and branches the likeliest fit wherever it could jump or bend.
// The noise is taken to be that of `like`.
fn bends_in(readings: [Reading], like: Detrended) -> List<Bend> {
  variances = variances_of(like)
  first = Fit { line: Line(readings[0], variances[0]), may_bend_at: least_readings }
  var fits: List<Fit> = [first]
  for at in 1..readings.size {
    (earlier, later) = (readings[at - 1], readings[at])
    parent = fits.min_by(it => if it.may_bend_at <= at { it.cost } else { F64.infinity() })
      else panic("there's a fit")
    bent = parent.bent_between(earlier.month, later.month, at)
    for edit fit in fits { fit.line.advance(later.month - earlier.month) }
    fits.append(bent)
    observed =
      Observation(earlier, later, like.noise.left_after(later.month - earlier.month), variances[at])
    branch = likeliest(fits).jumped_for(later.month, observed)
    for edit fit in fits { fit.extend(later.month, observed) }
    if take branch is some(fit) { fits.push(fit) }
    if at % least_readings == 0 { fits = worth_keeping(fits, at) }
  }

  likeliest(fits).bends(readings[readings.size - 1].month)
}

fn likeliest(fits: [Fit]) -> read Fit { fits.min_by(fit => fit.cost) else panic("there's a fit") }

// A bend takes far more readings to prove itself than a jump does. So the fits that end in one
// are ranked apart, and are all kept for the first year.
fn worth_keeping(take fits: List<Fit>, at: Int) -> List<Fit> {
  var kept = List<Fit>(), bent = most_bent, others = most_others
  for fit in take fits.sorted_by(fit => fit.cost) {
    edit places = if fit.turns.last() is some(turn) and turn.is_bend { bent } else { others }
    places -= 1
    if places >= 0 or fit.may_bend_at > at { kept.push(fit) }
  }

  kept
}

// Each reading's variance, which is larger in unsettled years. Those are told by the changes over
// three readings, since an offset that lasts a season hardly shows from one to the next.
fn variances_of(detrended: Detrended) -> List<F64> {
  levels = detrended.readings.map(reading => reading.level)
  changes = List.filled_by(levels.size, at => levels[at] - levels[max(0, at - 3)])
  usual = F64(spread(changes))
  var variances = List<F64>()
  for from in 0..changes.size by 12 {
    nearby = F64(spread(changes[max(0, from - 18)..min(changes.size, from + 30)]))
    variances.grow_by(12, (F64(detrended.stray) * max(1.0, nearby / usual)).powi(2))
  }

  variances
}

// Adds one more reading. Every fit takes a jump that's beyond doubt, so that a bend just before it
// can still win.
fn Fit.extend(edit self, month: Int, observed: Observation) {
  allowance = noise_allowance * observed.variance + level_allowance * @line.level_variance
  if @line.surprise(observed).powi(2) > allowance {
    @jump(month, observed)
  } else {
    @cost += @line.fit_to(observed)
  }
}

// It's none if the reading is too close to the line to suggest a jump.
fn Fit.jumped_for(self, month: Int, observed: Observation) -> Fit? {
  if @line.surprise(observed).powi(2) < observed.variance { return none }
  var fit = copy self
  fit.jump(month, observed)
  fit
}

fn Fit.jump(edit self, month: Int, observed: Observation) {
  @turns.push(Turn { is_bend: false, month, before: @line })
  jump_variance = @line.surprise(observed).powi(2) + 4.0 * observed.variance

  // The longer a gauge was out, the likelier it is to come back at another level.
  chances = max(1.0, F64(observed.months) / 4.0)
  @cost += jump_cost - 2.0 * chances.ln() + @line.fit_to(observed, jump_variance: jump_variance)
}

// The fit as it would be by month `to`, with a bend in each of the months after `from`.
fn Fit.bent_between(self, from: Int, to: Int, at: Int) -> List<Fit> {
  if at < @may_bend_at { return [] }
  List.filled_by(to - from, wait => {
    var line = @line
    line.advance(wait + 1)
    turn = Turn { is_bend: true, month: from + wait + 1, before: line }
    line.slope_variance += usual_bend * usual_bend
    line.advance(to - turn.month)
    Fit { line, turns: @turns + [turn], cost: @cost + bend_cost, may_bend_at: at + least_readings }
  })
}

// Follows the line back from its last month. A bend keeps the level, and a jump keeps the slope.
fn Fit.bends(self, last: Int) -> List<Bend> {
  var bends = List<Bend>(), month = last, level = @line.level, slope = @line.slope
  for turn in reverse @turns {
    level -= slope * F64(month - turn.month)
    month = turn.month
    if turn.is_bend {
      earlier = turn.before.slope_given(level)
      bends.push(Bend { month, per_month: slope - earlier })
      slope = earlier
    } else {
      level = turn.before.level_given(slope)
    }
  }

  bends
}
