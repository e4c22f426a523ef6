import random
import ./corrections { Ledger }
import ./fixtures { exact_gauges, shift, silence, spells }
import ./listing { list_findings }
import ./outcomes { analysis_of }
import ./steps { Step }

test "each neighbor's testimony says why it counts or doesn't" {
  var stations = exact_gauges(5)
  shift(edit stations[4], 100, 40)
  silence(edit stations[0], 50, 150)
  stations[1].benchmark = "Town hall"
  stations[2].benchmark = "Town hall"
  results = analysis_of(stations)
  heard = testimonies(results.survey, list_findings(results, Ledger())[0], 4)
  expect heard.map(it => (it.neighbor, it.stance, it.millimeters))
    == [(1, :witness, 40), (3, :witness, 40), (2, :echo, 40), (0, :silent, none)]
}

test "a neighbor that moved too sees no step, and one that's noisy can't tell" {
  var stations = exact_gauges(5), rng = random.new(3)
  shift(edit stations[0], 100, 40)
  shift(edit stations[1], 100, 40)
  for edit level in stations[2].levels {
    wobble = rng.between(-90, 90)
    level = level.map(it => it + wobble)
  }

  results = analysis_of(stations)
  step = Step { earliest: 100, month: 100, millimeters: 40 }
  finding = Finding.unresolved(Sighting { station: 0, neighbor: 3, step })
  heard = testimonies(results.survey, finding, 0)
  expect heard.map(it => (it.neighbor, it.stance))
    == [(3, :stepped), (4, :stepped), (1, :level), (2, :noisy)]
}

test "a neighbor whose step could be noise speaks neither for a station nor against it" {
  survey = analysis_of(exact_gauges(2)).survey
  step = Step { earliest: 100, month: 100, millimeters: 40 }
  pair = survey.pairs[0]
  expect survey.testify(pair, 0, step).stance == :level
  expect survey.testify(Pair { ..pair, doubtful: [step] }, 0, step).stance == :noisy
}

test "a neighbor that moved as far as one that agrees doesn't speak against the step" {
  var stations = exact_gauges(4)
  shift(edit stations[0], 100, 40)
  (against_s2, stance) = each((25, Stance.noisy), (27, Stance.level))
  shift(edit stations[2], 100, 40 - against_s2)
  shift(edit stations[3], 100, 40 - 26)
  results = analysis_of(stations)

  // The search is made to miss S0's step against S3, as it could in noise.
  var pairs = results.survey.pairs
  for edit pair in pairs {
    if pair.has(3) { pair.steps = [] }
  }

  step = Step { earliest: 100, month: 100, millimeters: 40 }
  seen = Sighting { station: 0, neighbor: 1, step }
  heard =
    testimonies(Survey(results.survey.ties, pairs), :unresolved(each(seen, seen.reversed())), 0)
  expect heard.first_where(it => it.neighbor == 3)?.stance == stance
}

// What S3 says of S0's shift, if S3 is missing these runs of months, and the stations that are
// blamed.
fn hearing_with_gaps(gaps: [(Int, Int)]) -> (Stance, List<Size>) {
  var stations = exact_gauges(4)
  shift(edit stations[0], 100, 40)
  for (from, to) in gaps { silence(edit stations[3], from, to) }
  results = analysis_of(stations)
  heard = testimonies(results.survey, list_findings(results, Ledger())[0], 0)
  stance = heard.first_where(it => it.neighbor == 3)?.stance else :silent
  (stance, results.verdicts.blames.map(it => it.station))
}

test "a neighbor whose long gap hides a step doesn't speak against it" {
  expect hearing_with_gaps([(80, 120)]) == (:silent, [0])
}

test "a neighbor whose record is too short to show a step doesn't speak against it" {
  expect hearing_with_gaps([(0, 82), (118, 240)]) == (:silent, [0])
}

// The same, if S3 is on and off by turns.
fn hearing_with_spells(seed: Int) -> (Stance, List<Size>) {
  var rng = random.new(seed), gaps = List<(Int, Int)>()
  for month, is_read in spells(edit rng, 240) {
    if not is_read { gaps.push((month, month + 1)) }
  }

  hearing_with_gaps(gaps)
}

test "whichever of its months are missing, a sound neighbor never denies a shift" (seed: u16) {
  (stance, blamed) = hearing_with_spells(seed)
  expect stance != :level and blamed == [0]
}

test "a neighbor whose gaps let a shift pass for bends doesn't deny it" {
  expect hearing_with_spells(each(15174, 36258, 52190, 64803)) == (:silent, [0])
}
