// Which stations are compared, judged by the shifts that get listed.
import ./analysis { analyze }
import ./blame { Blame }
import ./corrections { Ledger }
import ./fixtures { gauges, january, shift, silence, since_1970 }
import ./network { Station }

// The only entry, which has to blame S5 for about 80 mm.
fn blame_of_s5(stations: List<Station>) -> Blame {
  verdicts = analyze(since_1970(stations), Ledger()).verdicts
  expect verdicts.unexplained == [] and verdicts.blames.map(it => it.station) == [5]
  expect (verdicts.blames[0].step.millimeters - 80).abs() <= 10
  verdicts.blames[0]
}

test "a shift is blamed though the four nearest began ten years later" {
  var stations = gauges(12)
  shift(edit stations[5], january(1980), 80)
  for late in [3, 4, 6, 7] { silence(edit stations[late], 0, january(1990)) }
  expect blame_of_s5(stations).step.month == january(1980)
}

test "a shift is blamed though the four nearest share the benchmark, and they aren't witnesses" {
  var stations = gauges(12)
  shift(edit stations[5], january(1980), 80)
  for twin in 3..=7 { stations[twin].benchmark = "Town hall" }
  blame = blame_of_s5(stations)
  expect blame.step.month == january(1980)
  expect blame.witnesses.all(it => not (3 <= it.neighbor <= 7))
  expect blame.echoes.map(it => it.neighbor) == [3, 4, 6, 7]
}
