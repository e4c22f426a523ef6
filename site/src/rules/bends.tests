// A gauge whose drift changes, as when its land starts to sink.
import random
import ./fixtures { disturb, gauges, january, shift, silence }
import ./network { Station }
import ./outcomes { blames_on, expect_blames, findings_on }

// The station gains `per_year` millimeters a year between two months, and then keeps them.
fn sink(edit station: Station, from: Int, to: Int, per_year: Int) {
  disturb(edit station, month => per_year * (month.clamp(from, to) - from) / 12)
}

test "land that starts to sink isn't a step" {
  var stations = gauges(5, seed: each(1..=20))
  (until, per_year) = each((2000, 10), (1985, 12))
  sink(edit stations[2], january(1980), january(until), per_year)
  expect findings_on(stations).size == 0
}

test "a real shift at a gauge that later sinks is blamed at its own size" {
  var stations = gauges(5, seed: each(1..=20))
  sink(edit stations[2], january(1980), january(2000), 10)
  shift(edit stations[2], january(1975), 60)
  expect_blames(blames_on(stations), [(2, january(1975), 60)], margin: 5)
}

// Five stations, whose S2 sinks or rises at up to three new rates, each for two years or more.
fn bending(edit rng: random.Rng, noise: F64 = 3.0) -> List<Station> {
  var stations = gauges(5, seed: rng.below(100_000), noise: noise), from = rng.between(0, 240)
  for _ in 0..rng.between(1, 3) {
    to = from + rng.between(24, 240)
    sink(edit stations[2], from, to, rng.between(-30, 30))
    from = to
  }

  stations
}

test "however a gauge's drift changes, and whichever months it misses, nothing is listed" (
  seed: u16,
) {
  var rng = random.new(seed), stations = bending(edit rng)
  if each(false, true) {
    for _ in 0..100 { stations[2].levels[rng.below(360)] = none }
  }

  expect findings_on(stations).size == 0
}

test "however a gauge's drift changes, a real shift is blamed at its own month and size" (
  seed: u16,
) {
  var rng = random.new(seed), stations = bending(edit rng)
  (month, millimeters) = (rng.between(36, 324), each(-1, 1) * rng.between(40, 300))
  shift(edit stations[2], month, millimeters)
  expect_blames(blames_on(stations), [(2, month, millimeters)])
}

test "a long gap is weighed by the drift round it, and not by that of other decades" {
  var stations = gauges(5, seed: each(1..=5), years: 60)
  sink(edit stations[2], january(1995), january(2030), each(-15, 15))
  silence(edit stations[2], january(1978), january(1986))
  expect findings_on(stations).size == 0
  shift(edit stations[2], january(1986), 200)
  expect findings_on(stations)
      .map(it => (it is :warned(_), (it.step().millimeters - 200).abs() <= 10))
    == [(true, true)]
}
