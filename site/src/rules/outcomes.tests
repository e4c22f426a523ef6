// What the page would list for some stations, as from January 1970.
import ./analysis { analyze }
import ./blame { Blame }
import ./corrections { Ledger }
import ./findings { Finding, Testimony, list_findings, testimonies }
import ./fixtures { since_1970 }
import ./network { Station }

pub fn findings_on(stations: List<Station>) -> List<Finding> {
  list_findings(analyze(since_1970(stations), Ledger()), Ledger())
}

// In order of time, and then of station.
pub fn blames_on(stations: List<Station>) -> List<Blame> {
  analyze(since_1970(stations), Ledger()).verdicts.blames
    .sorted_by(it => (it.step.month, it.station))
}

// The rows in a blame's evidence.
pub fn rows_of(stations: List<Station>, blame: Blame) -> List<Testimony> {
  results = analyze(since_1970(stations), Ledger())
  testimonies(results.ties, results.pairs, :blamed(blame), blame.station)
}

// Expects just these blames, each with its station, its month and its size to within `margin`.
pub fn expect_blames(blames: [Blame], expected: [(Int, Int, Int)], margin: Int = 10) {
  expect blames.map(it => (Int(it.station), Int(it.step.month))) == expected.map(it => (it.0, it.1))
  for at, blame in blames {
    expect (blame.step.millimeters - expected[at].2).abs() <= margin
  }
}
