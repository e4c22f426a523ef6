import random
import ./analysis { analyze }
import ./corrections { Ledger }
import ./findings { Finding, list_findings }
import ./fixtures { gauges, shift, silence, since_1970 }
import ./network { Station }

fn listed(stations: List<Station>) -> List<Finding> {
  list_findings(analyze(since_1970(stations), Ledger()).verdicts, Ledger())
}

test "a large shift in a station's gap is listed once, however long the gap is" (seed: u16) {
  var rng = random.new(seed), stations = gauges(5, seed: seed, years: 40)
  (from, millimeters) = (rng.between(96, 200), each(-200, 200))
  back = from + rng.between(1, each(48, 180))
  for edit station in stations {
    for _ in 0..rng.between(0, 30) { station.levels[rng.below(480)] = none }
  }

  silence(edit stations[2], from, back)
  shift(edit stations[2], back, millimeters)
  findings = listed(stations)
  expect findings.map(it => it.station()) == [2]
  step = findings[0].step()
  expect step.earliest <= back <= step.month and (step.millimeters - millimeters).abs() <= 15
}
