import random
import ./corrections { Ledger }
import ./fixtures { gauges, january, round_off, shift }
import ./network { Station }
import ./outcomes { analysis_of }
import ./pairs { Pair }
import ./vote { Verdicts }

// Twelve quiet stations in whole centimeters, of which S5 may rise in January 1980.
fn in_centimeters(seed: Int, rise: Int) -> List<Station> {
  var stations = gauges(12, seed: seed, years: 50, noise: 2.0)
  shift(edit stations[5], january(1980), rise)
  for edit station in stations { round_off(edit station, 10.0) }
  stations
}

fn lists_nothing_small(verdicts: Verdicts) -> Bool {
  verdicts.unexplained.all(it => it.step.millimeters.abs() >= 15)
}

test "sound stations in whole centimeters get no blame, and no small step" {
  verdicts = analysis_of(in_centimeters(each(0..10), 0)).verdicts
  expect verdicts.blames.size == 0 and lists_nothing_small(verdicts)
}

test "a shift in whole centimeters is blamed, and an odd correction doesn't hide the rounding" {
  // In the last two, the four nearest keep in step with each other for a year, by chance.
  stations = in_centimeters(each(0, 1, 2, 3, 4, 5, 6, 7, 8, 9, 32, 61), 50)
  var ledger = Ledger()
  blames = analysis_of(stations, ledger: ledger).verdicts.blames
  expect blames.map(it => it.station) == [5] and (blames[0].step.month - january(1980)).abs() <= 6
  _ = ledger.accept(5, blames[0].step.month, -47)
  verdicts = analysis_of(stations, ledger: ledger).verdicts
  expect verdicts.blames.size == 0 and lists_nothing_small(verdicts)
}

test "whichever stations are rounded, in whichever years, rounding makes no step" (seed: u16) {
  var rng = random.new(seed)
  var stations = gauges(5, seed: seed, years: 50, noise: F64(rng.between(1, 3)))
  (unit, until) = (each(10.0, 25.4), rng.between(120, 1000))
  for edit station in stations {
    sinking = rng.between(0, 100)
    for month, edit level in station.levels { level = level.map(it => it + sinking * month / 120) }
    if rng.chance(0.2) { continue }
    exact = copy station.levels
    round_off(edit station, unit)
    for month in min(600, until)..600 { station.levels[month] = exact[month] }
  }

  verdicts = analysis_of(stations).verdicts
  expect verdicts.blames == [] and lists_nothing_small(verdicts)
}

// The steps between a station that's rounded until some month, and one that isn't. They differ by
// nothing but a shift at month 120.
fn steps_beside_rounded(unit: F64, until: Int, millimeters: Int) -> List<Int> {
  var stations = gauges(2)
  round_off(edit stations[0], unit)
  shift(edit stations[0], until, 3)
  stations[1].levels = stations[0].levels
  shift(edit stations[1], 0, 1)
  shift(edit stations[1], 120, millimeters)
  levels = stations.map(it => it.levels)
  (first, second) = each((0, 1), (1, 0))
  Pair(first, second, levels, stations).steps.map(it => it.millimeters.abs())
}

test "a step has to be one and a half of the unit that either station is in around then" {
  (unit, until, millimeters, steps) = each(
    (10.0, 360, 14, 0),
    (10.0, 360, 15, 1),
    (25.4, 360, 38, 0),
    (25.4, 360, 39, 1),
    (10.0, 132, 14, 0),
    (10.0, 131, 14, 1),
    (10.0, 60, 12, 1),
  )
  expect steps_beside_rounded(unit, until, millimeters) == List.filled(steps, millimeters)
}

test "a constant drift isn't cut into steps by rounding, however fast it is" {
  (unit, per_decade) = (each(10.0, 25.4), each(0, 25, 45, 70, 130, 330))
  var stations = gauges(2, years: 50, noise: 1.0)
  for month, edit level in stations[0].levels {
    level = level.map(it => it + per_decade * month / 120)
  }

  for edit station in stations { round_off(edit station, unit) }
  expect analysis_of(stations).survey.pairs[0].steps == []
}

test "rounding cuts no drift into steps where noise of one unit puts its median furthest out" {
  unit = each(10.0, 25.4)
  var steps = 0
  for seed in 0..40 {
    var stations = gauges(2, seed: seed, years: 80, noise: unit)
    for month, edit level in stations[0].levels {
      level = level.map(it => it + 5 * seed * month / 120)
    }

    for edit station in stations { round_off(edit station, unit) }
    steps += analysis_of(stations).survey.pairs[0].steps.size
  }

  expect steps == 0
}
