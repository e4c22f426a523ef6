import random
import ./analysis { analyze }
import ./corrections { Ledger }
import ./fixtures { gauges, shift, since_1970, silence }
import ./levels_file { read_levels, write_levels }
import ./sheet { read_sheet }

fn through_a_file(stations: List<Station>) -> Network {
  text = write_levels(since_1970(stations), stations.map(it => it.levels))
  read_levels(read_sheet("levels.csv", text))
}

test "spans give just what a file with those months blank gives" (seed: u16) {
  set_time_limit(120s)
  var stations = gauges(4, seed: seed, years: 12), rng = random.new(seed), ledger = Ledger()
  shift(edit stations[rng.below(4)], rng.below(144), 80)
  _ = ledger.accept(rng.below(4), rng.below(144), 40)
  spans = List.filled_by(rng.below(5), id => {
    first = rng.below(144)
    last = min(143, first + rng.below(60))
    Span { id, station: rng.below(4), first, last, reason: "Bad" }
  })

  // The readings that are set aside are wild, and a station may have a 0 for a missing month.
  for span in spans {
    for month in span.first..=span.last {
      stations[span.station].levels[month] = rng.between(100, 9000)
    }
  }

  stations[rng.below(4)].levels[rng.below(144)] = 0
  var blank = copy stations
  for span in spans { silence(edit blank[span.station], span.first, span.last + 1) }
  (ours, theirs) =
    (analyze(through_a_file(stations), ledger, spans), analyze(through_a_file(blank), ledger, []))
  expect ours.levels == theirs.levels and ours.survey.pairs == theirs.survey.pairs
  expect ours.verdicts == theirs.verdicts and ours.warnings == theirs.warnings
}

test "a 0 that only passed for a level beside a bad spell goes with it" {
  spans = [Span { id: 1, station: 0, first: 1, last: 2, reason: "Float stuck" }]
  levels: List<Int?> = [7000, 300, 310, 7010, 0, 7020]
  expect kept_levels(levels, spans, 0) == [7000, none, none, 7010, none, 7020]
  expect kept_levels(levels, spans, 1) == levels
  expect kept_levels([20, 300, 310, 0, -15], spans, 0) == [20, none, none, 0, -15]
}
