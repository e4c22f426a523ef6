// A gauge whose drift changes, as when its land starts to sink.
import random
import ./fixtures { disturb, gauges, january, shift, silence }
import ./network { Station }
import ./outcomes { blames_on, expect_blames, findings_on }

// The station gains `per_year` millimeters a year between two months, and then keeps them.
fn sink(edit station: Station, from: Int, to: Int, per_year: Int) {
  disturb(edit station, month => per_year * (month.clamp(from, to) - from) / 12)
}

test "land that starts to sink isn't a step" {
  var stations = gauges(5, seed: each(1..=20))
  (until, per_year) = each((2000, 10), (1985, 12))
  sink(edit stations[2], january(1980), january(until), per_year)
  expect findings_on(stations).size == 0
}

test "a real shift at a gauge that later sinks is blamed at its own size" {
  var stations = gauges(5, seed: each(1..=20))
  sink(edit stations[2], january(1980), january(2000), 10)
  shift(edit stations[2], january(1975), 60)
  expect_blames(blames_on(stations), [(2, january(1975), 60)])
}

// Five stations, whose S2 sinks or rises at up to three new rates, each for two years or more.
fn bending(edit rng: random.Rng) -> List<Station> {
  var stations = gauges(5, seed: rng.below(100_000)), from = rng.between(0, 240)
  for _ in 0..rng.between(1, 3) {
    to = from + rng.between(24, 240)
    sink(edit stations[2], from, to, rng.between(-30, 30))
    from = to
  }

  stations
}

// Noise can hide a small bend, so these two count the misses in a hundred draws. The counts are
// those that were measured, with no slack.
test "however a gauge's drift changes, and whichever months it misses, it isn't blamed" {
  set_time_limit(120s)
  (missing, most_unresolved) = each((0, 0), (100, 1))
  findings = List
    .filled_by(100, seed => {
      var rng = random.new(seed), stations = bending(edit rng)
      for _ in 0..missing { stations[2].levels[rng.below(360)] = none }
      findings_on(stations)
    })
    .flatten()

  expect findings.all(it => it is :unresolved(_)) and findings.size <= most_unresolved
}

test "however a gauge's drift changes, a real shift is blamed at its own month and size" {
  set_time_limit(120s)
  (sign, most_misjudged) = each((-1, 0), (1, 0))
  var misjudged = 0
  for seed in 0..100 {
    var rng = random.new(seed), stations = bending(edit rng)
    (month, millimeters) = (rng.between(36, 324), sign * rng.between(40, 300))
    shift(edit stations[2], month, millimeters)
    blames = blames_on(stations)
    expect blames.map(it => (it.station, Int(it.step.month))) == [(2, month)]
    if (blames[0].step.millimeters - millimeters).abs() > 10 { misjudged += 1 }
  }

  expect misjudged <= most_misjudged
}

test "a long gap is weighed by the drift round it, and not by that of other decades" {
  var stations = gauges(5, seed: each(1..=5), years: 60)
  sink(edit stations[2], january(1995), january(2030), each(-15, 15))
  silence(edit stations[2], january(1978), january(1986))
  expect findings_on(stations).size == 0
  shift(edit stations[2], january(1986), 200)
  expect findings_on(stations)
      .map(it => (it is :warned(_), (it.step().millimeters - 200).abs() <= 10))
    == [(true, true)]
}

test "in 10 mm of noise, land that sinks for some years isn't blamed" {
  var stations = gauges(5, seed: each(1..=20), noise: 10.0)
  (from, to, per_year) = each((1985, 1995, 10), (1980, 1985, 12), (1985, 2000, 5), (1980, 1990, 3))
  sink(edit stations[2], january(from), january(to), per_year)
  expect blames_on(stations).size == 0
}
