import random
import ./fixtures { exact_gauges, fill_in, gauges, january, round_off, shift, silence }
import ./network { Position, Station }
import ./outcomes { analysis_of, unexplained_pairs }

// The station, the month and the size of each blame.
fn blame_summaries(stations: List<Station>) -> List<(Int, Int, Int)> {
  analysis_of(stations).verdicts.blames
    .map(it => (Int(it.station), Int(it.step.month), it.step.millimeters))
    .sorted()
}

test "the station that moved is blamed, wherever it is in the list" {
  moved = each(0..6)
  var stations = exact_gauges(6)
  shift(edit stations[moved], 100, -35)
  expect blame_summaries(stations) == [(moved, 100, -35)]
  expect analysis_of(stations).verdicts.unexplained == []
}

test "two neighbors are enough, and one isn't" {
  var stations = exact_gauges(3)
  shift(edit stations[0], 100, 40)
  expect blame_summaries(stations) == [(0, 100, 40)]
  _ = stations.pop()
  expect blame_summaries(stations) == []
  expect unexplained_pairs(analysis_of(stations)) == [(0, 1)]
}

test "two neighbors on one benchmark count once, and are blamed when it moves" {
  var stations = exact_gauges(4)
  for twin in [1, 2] {
    stations[twin].benchmark = "Town hall"
    shift(edit stations[twin], 100, 40)
  }

  expect blame_summaries(stations) == [(1, 100, 40), (2, 100, 40)]
  _ = stations.pop()
  expect blame_summaries(stations) == []
}

test "a neighbor that's loaded twice counts once" {
  var stations = exact_gauges(3)
  shift(edit stations[1], 100, 40)
  stations[2].levels = stations[1].levels
  expect blame_summaries(stations) == []
}

test "neighbors have to agree on the direction, the size and the date" {
  (month, millimeters) = each((100, -40), (100, 81), (107, 40))
  var stations = exact_gauges(3)
  shift(edit stations[1], 100, 40)
  shift(edit stations[2], month, millimeters)
  expect blame_summaries(stations).all(blame => blame.0 != 0)
}

test "a sound station isn't blamed when two of its neighbors move together" {
  var stations = exact_gauges(5)
  shift(edit stations[1], 100, 40)
  shift(edit stations[3], 100, 40)
  expect blame_summaries(stations) == [(1, 100, 40), (3, 100, 40)]
}

test "a neighbor that comes back from a long gap at the same level still counts against a blame" {
  var stations = exact_gauges(4)
  shift(edit stations[1], 100, 40)
  shift(edit stations[2], 100, 40)
  silence(edit stations[3], 80, 120)
  expect blame_summaries(stations).all(blame => blame.0 != 0)
}

test "nobody is blamed when half of the stations move and half don't" {
  var stations = exact_gauges(4)
  shift(edit stations[2], 100, 40)
  shift(edit stations[3], 100, 40)
  expect blame_summaries(stations) == []
}

test "a neighbor that wasn't recording isn't a witness" {
  var stations = exact_gauges(3)
  shift(edit stations[0], 100, 40)
  silence(edit stations[2], 50, 100)
  expect blame_summaries(stations) == []
}

test "neighbors' gaps don't delay the date" {
  var stations = exact_gauges(4)
  shift(edit stations[0], 100, 40)
  silence(edit stations[1], 95, 115)
  silence(edit stations[2], 95, 115)
  expect analysis_of(stations).verdicts.blames.map(it => (it.step.earliest, it.step.month))
    == [(100, 100)]
}

test "a correction clears its step from every pair" {
  var stations = exact_gauges(5), ledger = Ledger()
  shift(edit stations[2], 100, 40)
  _ = ledger.accept(2, 100, -40)
  expect analysis_of(stations, ledger: ledger).survey.pairs.all(pair => pair.steps.is_empty())
}

test "a station's gap doesn't join two neighbors' own shifts into one of its own" {
  var stations = exact_gauges(3)
  silence(edit stations[0], 98, 132)
  shift(edit stations[1], 100, 40)
  shift(edit stations[2], 130, 40)
  expect blame_summaries(stations) == [(1, 100, 40), (2, 130, 40)]
}

// What a station does at month 100.
type Part = stays | rises | is_out

// The digits of `number`, in base 3, so that counting goes through every cast.
fn cast(count: Int, number: Int) -> List<Part> {
  List.filled_by(count, at => Part.all[number / 3.pow(at) % 3])
}

fn acted(parts: [Part]) -> List<Station> {
  var stations = exact_gauges(parts.size)
  for at, part in parts {
    if part == :rises { shift(edit stations[at], 100, 40) }
    if part == :is_out { silence(edit stations[at], 50, 150) }
  }

  stations
}

// The majority rule as a plain head count, for stations that are all each other's neighbors.
fn outvoted(parts: [Part]) -> List<(Int, Int, Int)> {
  (stayed, rose) = (parts.count(it => it == :stays), parts.count(it => it == :rises))
  var blames = List<(Int, Int, Int)>()
  for at, part in parts {
    if part == :rises and stayed > rose { blames.push((at, 100, 40)) }
    if part == :stays and rose > stayed { blames.push((at, 100, -40)) }
  }

  blames
}

test "in every network of up to five, just the smaller camp is blamed" {
  count = each(2..=5)
  parts = cast(count, each(0..3.pow(count)))
  expect blame_summaries(acted(parts)) == outvoted(parts)
}

// The head count with some stations marked steady, as README.md gives the rule for marks.
fn blamed_given(parts: [Part], steady: [Int]) -> List<Int> {
  List.filled_by(parts.size, at => at).filter(at => {
    if steady.has(at) or parts[at] == :is_out { return false }
    other_camp = if parts[at] == :rises { Part.stays } else { Part.rises }
    one_sees_it = steady.any(it => parts[it] == other_camp)
    one_kept_level = steady.any(it => parts[it] == parts[at])
    if one_sees_it and not one_kept_level { return parts.count(it => it == other_camp) >= 2 }
    if one_kept_level and not one_sees_it { return false }
    outvoted(parts).any(blame => blame.0 == at)
  })
}

test "in every network of up to five, every choice of marks blames just whom it should" {
  set_time_limit(120s)
  count = each(2..=5)
  parts = cast(count, each(0..3.pow(count)))
  results = analysis_of(acted(parts))
  for bits in 0..2.pow(count) {
    steady = List.filled_by(count, at => at).filter(at => bits / 2.pow(at) % 2 == 1)
    verdicts = assign_blame(results.survey, steady)
    expected = blamed_given(parts, steady)
    expect verdicts.blames.map(it => (Int(it.station), it.step.millimeters)).sorted()
      == expected.map(at => (at, if parts[at] == :rises { 40 } else { -40 }))

    // A step between the camps is unresolved just if neither of its stations is blamed.
    left = results.survey.pairs
      .map(pair => (pair.first, pair.second))
      .filter(((one, other)) => (parts[one], parts[other]) is (:rises, :stays) | (:stays, :rises))
      .filter(((one, other)) => not expected.has(one) and not expected.has(other))
    expect verdicts.unexplained.map(it => (it.station, it.neighbor)) == left
  }
}

test "in every network of up to five, copies of a record change no other station's verdict" {
  set_time_limit(120s)
  count = each(2..=5)
  parts = cast(count, each(0..3.pow(count)))
  copies = each(1, 4)
  var stations = acted(parts)

  // The copies are of the second station, each from another zero, and come just after it.
  for number in 1..=copies {
    stations.insert(2, copy stations[1])
    shift(edit stations[2], 0, 500 * number)
  }

  originals = blame_summaries(stations)
    .filter(it => not (2 <= it.0 < 2 + copies))
    .map(((at, month, size)) => (if at < 2 { at } else { at - copies }, month, size))
  expect originals == outvoted(parts)
}

test "a copied record has no more say in a step's size" {
  var stations = exact_gauges(3)
  shift(edit stations[0], 100, 40)
  shift(edit stations[2], 100, -8)
  expect blame_summaries(stations) == [(0, 100, 44)]
  stations.push(copy stations[2])
  expect blame_summaries(stations) == [(0, 100, 44)]
}

test "a copy of a gauge and the gauge's twin on its benchmark are one witness" {
  var stations = exact_gauges(3)
  shift(edit stations[1], 100, 40)
  shift(edit stations[2], 100, 40)
  stations.push(copy stations[1])
  stations[2].benchmark = "Town hall"
  stations[3].benchmark = "Town hall"
  expect blame_summaries(stations) == []
}

test "a copy in which one month in fifteen was edited isn't a second witness" {
  var stations = exact_gauges(3)
  shift(edit stations[1], 100, 40)
  stations[2].levels = stations[1].levels
  for month in 5..240 by 15 { stations[2].levels[month] = 7000 }
  expect blame_summaries(stations) == []
}

test "a record that was filled in from a neighbor's isn't a second witness to its shift" {
  var stations = exact_gauges(3)
  shift(edit stations[1], 100, 40)
  fill_in(edit stations, 2, 1, 60, 240)
  expect blame_summaries(stations) == []
}

test "a sound gauge isn't blamed for one neighbor's shift, however that was copied" (seed: u16) {
  var stations = exact_gauges(3), rng = random.new(seed)
  shift(edit stations[1], 100, 40)
  if each(true, false) {
    fill_in(edit stations, 2, 1, rng.between(0, 100), rng.between(112, 240))
  } else {
    fill_in(edit stations, 2, 1, 0, 240)
    for _ in 0..rng.between(0, 20) { stations[2].levels[rng.below(240)] = rng.between(6800, 7400) }
  }

  expect blame_summaries(stations).all(blame => blame.0 != 0 or blame.1 != 100)
}

test "a copy in centimeters, or one that's a millimeter out, isn't a second witness" {
  var stations = gauges(3), rng = random.new(1)
  shift(edit stations[1], january(1980), 50)
  stations[2].levels = stations[1].levels
  if each(true, false) {
    round_off(edit stations[2], 10.0)
  } else {
    for edit level in stations[2].levels { level = level.map(it => it + 100 + rng.between(-1, 1)) }
  }

  verdicts = analysis_of(stations).verdicts
  expect verdicts.blames.map(it => it.station) == []
  expect verdicts.unexplained.map(it => (it.station, it.neighbor, it.step.month))
    == [(0, 1, 120), (0, 2, 120)]
}

// Turns a record into a copy that's rounded or a millimeter out, from another zero and with gaps.
fn blur(edit station: Station, edit rng: random.Rng) {
  shift(edit station, 0, rng.between(-9000, 500))
  match rng.below(3) {
    0 => round_off(edit station, 10.0)
    1 => round_off(edit station, 25.4)
    else => for edit level in station.levels { level = level.map(it => it + rng.between(-1, 1)) }
  }

  shift(edit station, 0, rng.between(-500, 500))
  silence(edit station, 0, rng.between(0, 60))
}

test "a sound gauge isn't blamed for one neighbor's shift, however its copies were rounded" (
  seed: u16,
) {
  var stations = gauges(2, seed: seed), rng = random.new(seed)
  shift(edit stations[1], january(1980), 80)
  original = copy stations[1]
  for _ in 0..rng.between(1, 3) {
    at = rng.between(1, stations.size)
    stations.insert(at, original)
    blur(edit stations[at], edit rng)
  }

  expect analysis_of(stations).verdicts.blames.map(it => it.station) == []
}

// S0 and S1 each move by 7 mm, which is too little to be a step against anyone else.
fn barely_apart(count: Int) -> List<Station> {
  var stations = exact_gauges(count)
  shift(edit stations[0], 100, 7)
  shift(edit stations[1], 100, -7)
  stations
}

test "a step in one pair alone is refuted by two other neighbors, but not by one or its copy" {
  verdicts = analysis_of(barely_apart(4)).verdicts
  expect verdicts.unexplained == []
  expect verdicts.refuted.map(it => (it.station, it.neighbor)) == [(0, 1)]
  var stations = barely_apart(3)
  if each(false, true) { stations.push(copy stations[2]) }
  expect unexplained_pairs(analysis_of(stations)) == [(0, 1)]
}

test "a step between two halves of a coast is never refuted" {
  count = each(4..=12)
  var stations = exact_gauges(count)
  for at in 0..each(1..count) { shift(edit stations[at], 100, 40) }
  verdicts = analysis_of(stations).verdicts
  expect verdicts.refuted == [] and verdicts.blames.size + verdicts.unexplained.size > 0
}

test "a step in the only pair that links two groups isn't refuted" {
  var stations = exact_gauges(11)
  for at, longitude in [0.0, 0.1, 0.2, 0.3, 0.4, 2.18, 4.2, 4.3, 4.4, 4.5, 4.6] {
    stations[at].position = Position { latitude: 0.0, longitude }
    if at > 5 { shift(edit stations[at], 100, 40) }
  }

  // S5 is midway, and just one of its four nearest is in the second group.
  expect unexplained_pairs(analysis_of(stations)) == [(5, 6)]
}

// Whether S0's shift is listed against S1, when its other neighbors are very noisy.
fn is_listed_beside_noise(seed: Int) -> Bool {
  var stations = gauges(5, seed: seed), rng = random.new(seed)
  shift(edit stations[0], 120, 40)
  for edit station in stations[2..] {
    for month in 0..360 {
      wobble = rng.between(-150, 150)
      station.levels[month] = station.levels[month].map(it => it + wobble)
    }
  }

  verdicts = analysis_of(stations).verdicts
  listed = verdicts.unexplained + verdicts.blames.flat_map(it => it.witnesses)
  listed.any(
    it => (it.station, it.neighbor) == (0, 1)
      and (it.step.month == 120 or (it.step.earliest == 120 and it.step.month <= 126))
  )
}

test "neighbors that are too noisy to see a shift don't refute it" (seed: u16) {
  expect is_listed_beside_noise(seed)
}

test "noisy neighbors don't refute a shift whose first months noise makes unsettled" {
  expect is_listed_beside_noise(each(2822, 44880))
}
