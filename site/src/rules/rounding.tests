import random
import ./analysis { analyze }
import ./blame { Verdicts }
import ./corrections { Ledger }
import ./fixtures { gauges, january, round_off, shift, since_1970 }
import ./network { Station }

// Twelve quiet stations in whole centimeters, of which S5 may rise in January 1980.
fn in_centimeters(seed: Int, rise: Int) -> List<Station> {
  var stations = gauges(12, seed: seed, years: 50, noise: 2.0)
  shift(edit stations[5], january(1980), rise)
  for edit station in stations { round_off(edit station, 10.0) }
  stations
}

fn lists_nothing_small(verdicts: Verdicts) -> Bool {
  verdicts.unexplained.all(it => it.step.millimeters.abs() >= 15)
}

test "sound stations in whole centimeters get no blame, and no small step" {
  verdicts = analyze(since_1970(in_centimeters(each(0..10), 0)), Ledger()).verdicts
  expect verdicts.blames.size == 0 and lists_nothing_small(verdicts)
}

test "a shift in whole centimeters is blamed, and an odd correction doesn't hide the rounding" {
  network = since_1970(in_centimeters(each(0..10), 50))
  var ledger = Ledger()
  blames = analyze(network, ledger).verdicts.blames
  expect blames.map(it => it.station) == [5] and (blames[0].step.month - january(1980)).abs() <= 6
  _ = ledger.accept(5, blames[0].step.month, -47)
  verdicts = analyze(network, ledger).verdicts
  expect verdicts.blames.size == 0 and lists_nothing_small(verdicts)
}

test "whichever stations are rounded, in whichever years, sound ones get no step" (seed: u16) {
  var rng = random.new(seed)
  var stations = gauges(5, seed: seed, years: 50, noise: F64(rng.between(1, 3)))
  (unit, until) = (each(10.0, 25.4), rng.between(120, 1000))
  for edit station in stations {
    if rng.chance(0.2) { continue }
    exact = copy station.levels
    round_off(edit station, unit)
    for month in min(600, until)..600 { station.levels[month] = exact[month] }
  }

  expect analyze(since_1970(stations), Ledger()).pairs.flat_map(pair => pair.steps) == []
}
