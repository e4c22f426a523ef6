import random
import ./analysis { Analysis }
import ./corrections { Ledger }
import ./fixtures { gauges, january, rising, shift, silence }
import ./mark_evidence { deciding_marks, is_ruled_out }
import ./network { Station }
import ./outcomes { analysis_of, blames_on, expect_blames, rows_of, unexplained_pairs }
import ./spans { Span }

fn blamed_stations(results: Analysis) -> List<Size> {
  results.verdicts.blames.map(it => it.station).sorted()
}

test "a steady station isn't enough for a blame by itself, or with its twin" {
  results = analysis_of(rising(2, [0]), steady: [1])
  expect blamed_stations(results) == [] and unexplained_pairs(results) == [(0, 1)]
  var stations = rising(3, [0])
  for twin in [1, 2] { stations[twin].benchmark = "Town hall" }
  expect blamed_stations(analysis_of(stations, steady: [1, 2])) == []
}

test "a steady neighbor pins a step though its twin is the witness" {
  var stations = rising(5, [0, 1])
  for twin in [3, 4] { stations[twin].benchmark = "Town hall" }
  expect blamed_stations(analysis_of(stations)) == []
  expect blamed_stations(analysis_of(stations, steady: [4])) == [0, 1]
}

test "a station that kept level with its steady twin isn't blamed" {
  var stations = rising(5, [0, 1, 2])
  for twin in [3, 4] { stations[twin].benchmark = "Town hall" }
  expect blamed_stations(analysis_of(stations)) == [3, 4]
  results = analysis_of(stations, steady: [4])
  expect blamed_stations(results) == [] and unexplained_pairs(results).size == 6
  for step in results.verdicts.unexplained {
    expect not is_ruled_out(results, step) and is_ruled_out(results, step.reversed())
  }
}

test "a steady neighbor that was out, or is set aside, says nothing either way" {
  var stations = rising(5, [0])
  stations[4].is_steady = true
  span = Span { id: 1, station: 4, first: january(1975), last: january(1985), reason: "Silted" }
  shift(edit stations[4], january(1980), each(0, 50))
  expect blamed_stations(analysis_of(stations, spans: [span])) == [0]
  silence(edit stations[4], january(1975), january(1985))
  expect blamed_stations(analysis_of(stations)) == [0]
}

test "a mistaken correction of a steady station moves its levels, and gets nobody blamed" {
  var stations = gauges(5), ledger = Ledger()
  stations[2].is_steady = true
  _ = ledger.accept(2, january(1980), 50, basis: :hand, reason: "A slip")
  results = analysis_of(stations, ledger: ledger)
  expect results.levels == rising(5, [2]).map(it => it.levels)
  expect blamed_stations(results) == []
    and unexplained_pairs(results) == [(0, 2), (1, 2), (2, 3), (2, 4)]
}

test "a blame names the mark that freed its step, though that's no neighbor, and no other mark" {
  stations = rising(14, [0, 1, 2, 5, 6])
  expect not blamed_stations(analysis_of(stations)).has(6)
  results = analysis_of(stations, steady: [3, 13])
  blame = results.verdicts.blames.first_where(it => it.station == 6) else panic("S6 is blamed")
  expect not results.survey.pairs.any(pair => pair.has(3) and pair.has(6))
  expect deciding_marks(results, blame) == [3]
}

// A coast with shifts at about one date, outages round it, and twins.
fn troubled(edit rng: random.Rng) -> List<Station> {
  var stations = gauges(rng.between(4, 10), seed: rng.below(1000), years: 16)
  for edit station in stations {
    (month, out) = (96 + [0, 0, 0, 4, 20][rng.below(5)], rng.between(50, 100))
    if rng.chance(0.45) {
      shift(edit station, month, [60, 60, 60, 100, -60, 12][rng.below(6)])
    }

    if rng.chance(0.25) { silence(edit station, out, out + rng.between(1, 50)) }
    if rng.chance(0.15) { station.benchmark = "Town hall" }
  }

  stations
}

fn some_of(count: Int, edit rng: random.Rng) -> List<Int> {
  List.filled_by(rng.between(1, 3), _ => rng.below(count))
}

test "marks change no level, pair, warning or refuted step, and lose no step" (seed: u16) {
  set_time_limit(120s)
  var rng = random.new(seed)
  stations = troubled(edit rng)
  steady = some_of(stations.size, edit rng)
  (before, after) = (analysis_of(stations), analysis_of(stations, steady: steady))
  expect after.levels == before.levels and after.survey.pairs == before.survey.pairs
  expect after.warnings == before.warnings and after.verdicts.refuted == before.verdicts.refuted
  expect after.voted == before.verdicts.blames
  expect blamed_stations(after).all(it => not steady.has(it))
  backing = after.verdicts.blames.sum(it => it.backers().size)
  expect backing + after.verdicts.unexplained.size + after.verdicts.refuted.size
    == after.survey.pairs.sum(pair => pair.steps.size)
}

test "along a coast, a station that rose is blamed if a steady neighbor and another saw it" (
  bits: u8,
) {
  set_time_limit(120s)
  risers = List.filled_by(8, at => at).filter(at => (bits >> at) & 1 == 1)
  var rng = random.new(bits)
  steady = some_of(9, edit rng).filter(at => not risers.has(at))
  results = analysis_of(rising(9, risers), steady: steady)
  for station in 0..9 {
    neighbors = results.survey.pairs.filter(it => it.has(station)).map(it => it.other_than(station))
    if not neighbors.any(it => steady.has(it)) { continue }
    expect blamed_stations(results).has(station)
      == (risers.has(station) and neighbors.count(it => not risers.has(it)) >= 2)
  }
}

// Five stations, which each rise by their amount in January 1980.
fn rising_by(amounts: [Int], steady: [Int], seed: Int) -> List<Station> {
  var stations = gauges(amounts.size, seed: seed)
  for at, millimeters in amounts { shift(edit stations[at], january(1980), millimeters) }
  for at in steady { stations[at].is_steady = true }
  stations
}

test "a station isn't blamed for a drop where its steady neighbor saw it rise" {
  seed = each(1..=20)
  results = analysis_of(rising_by([0, 60, 100, 100, 100], [0], seed))
  expect blamed_stations(results) == []
  expect unexplained_pairs(results) == [(0, 1), (0, 2), (0, 3), (0, 4), (1, 2), (1, 3), (1, 4)]
  expect_blames(blames_on(rising_by([0, 60, 100, 100, 0], [0, 4], seed)), [
    (1, january(1980), 60), (2, january(1980), 100), (3, january(1980), 100),
  ])
}

test "a blame has the size that its steady neighbor saw, and says that the mark decided it" {
  var stations = rising_by([0, 100, 40, 40, 40], [0], each(1..=100))
  blames = blames_on(stations)
  expect_blames(blames, [(1, january(1980), 100)])
  row = rows_of(stations, blames[0]).first_where(it => it.neighbor == 0)
  expect row?.millimeters is some(seen) and (seen - blames[0].step.millimeters).abs() <= 10
  expect deciding_marks(analysis_of(stations), blames[0]) == [0]
  shift(edit stations[1], january(1980), -100)
  rest = blames_on(stations)
  expect_blames(rest, [2, 3, 4].map(at => (at, january(1980), 40)))
  expect rest.all(it => it.witnesses.size == 2)
}

// At 100 mm the witness of 48 drops out, which gives 92. That lets it back in, which gives 84, and
// the mark makes that 100 again.
test "a mark and a borderline witness that pull a size to and fro still leave a blame" {
  blames = blames_on(rising_by([0, 100, 16, 52], [0], each(1..=20)))
  expect_blames(blames.filter(it => it.station == 1), [(1, january(1980), 96)])
}

test "whatever each station did, with a sound one marked, a blame is of its station's own shift" (
  seed: u16,
) {
  var rng = random.new(seed)
  amounts =
    [0] + List.filled_by(rng.between(2, 4), _ => [0, -60, 40, 60, 100, 100, 170][rng.below(7)])
  for blame in blames_on(rising_by(amounts, [0], seed)) {
    expect (blame.step.millimeters - amounts[blame.station]).abs() <= 15
  }
}
