// What the page would list for some stations, as from January 1970.
import ./analysis { Analysis, analyze }
import ./blame { Blame }
import ./corrections { Ledger }
import ./findings { Finding }
import ./fixtures { since_1970 }
import ./listing { list_findings }
import ./neighbor_rows { testimonies }
import ./network { Station }
import ./spans { Span }
import ./testimony { Testimony }

// `steady` lists more stations to mark.
pub fn analysis_of(
  take stations: List<Station>,
  steady: [Int] = [],
  ledger: Ledger = Ledger(),
  spans: [Span] = [],
) -> Analysis {
  for at in steady { stations[at].is_steady = true }
  analyze(since_1970(stations), ledger, spans)
}

pub fn findings_on(stations: List<Station>) -> List<Finding> {
  list_findings(analysis_of(stations), Ledger())
}

// In order of time, and then of station.
pub fn blames_on(stations: List<Station>) -> List<Blame> {
  analysis_of(stations).verdicts.blames.sorted_by(it => (it.step.month, it.station))
}

// The two stations of each step that's left unexplained.
pub fn unexplained_pairs(results: Analysis) -> List<(Size, Size)> {
  results.verdicts.unexplained.map(it => (it.station, it.neighbor))
}

// The rows in a blame's evidence.
pub fn rows_of(stations: List<Station>, blame: Blame) -> List<Testimony> {
  results = analysis_of(stations)
  testimonies(results.survey, :blamed(blame), blame.station)
}

// Expects just these blames, each with its station, its month and its size to within `margin`.
pub fn expect_blames(blames: [Blame], expected: [(Int, Int, Int)], margin: Int = 10) {
  expect blames.map(it => (Int(it.station), Int(it.step.month))) == expected.map(it => (it.0, it.1))
  for at, blame in blames {
    expect (blame.step.millimeters - expected[at].2).abs() <= margin
  }
}
