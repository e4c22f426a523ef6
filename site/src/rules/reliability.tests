// Whole networks with noise like a real gauge's. A station's own noise is in all of its pairs, so
// its neighbors will agree about any step that's made out of it.
import random
import ./fixtures { shift }
import ./network { Station }
import ./outcomes { analysis_of }
import ./vote { Verdicts }

const months = 600
const seasons = [9, 7, 2, -3, -6, -8, -7, -4, 0, 3, 6, 8]

// Each month keeps `memory` of the one before. In its first twenty years, every third station is
// `early` times as noisy as it is later.
table NoiseModel | memory: F64 | early: F64 {
  plain          | 0.0         | 1.0
  mild           | 0.3         | 1.0
  lingering      | 0.8         | 1.0
  changing       | 0.3         | 3.0
}

type Gaps = no_gaps | scattered | outages | winters

fn is_missing(gaps: Gaps, station: Int, month: Int, luck: F64) -> Bool {
  match gaps {
    :no_gaps => false
    :scattered => luck < 0.3
    :outages => (month + 37 * station) % 120 < 20
    :winters => station % 2 == 0 and month > 40 * station and month % 12 < 5
  }
}

// Twelve stations over fifty years, none of which has shifted. Each strays by 10 mm, and has
// seasons and drift of its own. The gaps only blank readings, and leave the others as they were.
fn sound_stations(seed: Int, noise: NoiseModel, gaps: Gaps) -> List<Station> {
  var rng = random.new(seed)
  weather = List.filled_by(months, _ => rng.between(-150, 150))
  List.filled_by(12, at => {
    (per_decade, swing) = (rng.between(10, 40), rng.between(3, 8))
    var own = rng.normal(), levels = List<Int?>()
    for month in 0..months {
      own = noise.memory * own + (1.0 - noise.memory * noise.memory).sqrt() * rng.normal()
      deviation = if at % 3 == 0 and month < 240 { 10.0 * noise.early } else { 10.0 }
      sea = weather[month] + swing * seasons[month % 12] + per_decade * month / 120
      level = 7000 + sea + (deviation * own).round().to_int_clamped()
      levels.push(if is_missing(gaps, at, month, rng.float()) { none } else { level })
    }

    Station { name: "{at}", levels }
  })
}

// The blames and the unresolved steps in 24 networks where nothing has shifted.
fn false_alarms(noise: NoiseModel, gaps: Gaps) -> (Int, Int) {
  all = List.filled_by(24, seed => analysis_of(sound_stations(100 + seed, noise, gaps)).verdicts)
  (all.sum(it => it.blames.size), all.sum(it => it.unexplained.size))
}

// How many of 48 shifts are pinned on their own station, within six months.
fn shifts_caught(noise: NoiseModel, gaps: Gaps, millimeters: Int) -> Int {
  var caught = 0
  for seed in 0..12 {
    var stations = sound_stations(100 + seed, noise, gaps)
    planted = List.filled_by(4, at => ((seed + 5 * at) % 12, 90 + 130 * at + seed))
    for (station, month) in planted { shift(edit stations[station], month, millimeters) }
    rises = analysis_of(stations).verdicts.blames.filter(it => it.step.millimeters > 0)
    caught += planted.count(
      ((station, month)) => rises.any(
        it => it.station == station and it.step.earliest - 6 <= month <= it.step.month + 6
      )
    )
  }

  caught
}

// The most false blames and unresolved steps, and the fewest shifts of 30 and 50 mm to catch. These
// are the counts that were measured, with no slack, so tighten them whenever the search improves.
// In the last row, the third false blame only comes with marks.
table limits(noise: NoiseModel, gaps: Gaps) -> (Int, Int, Int, Int) {
  :plain     | :no_gaps   => (0, 2, 48, 48)
  :plain     | :scattered => (0, 1, 44, 48)
  :plain     | :outages   => (0, 0, 47, 47)
  :plain     | :winters   => (0, 1, 47, 48)
  :mild      | :no_gaps   => (0, 2, 47, 48)
  :mild      | :scattered => (0, 3, 40, 48)
  :mild      | :outages   => (0, 3, 45, 48)
  :mild      | :winters   => (0, 5, 43, 48)
  :lingering | :no_gaps   => (0, 6, 6, 37)
  :lingering | :scattered => (0, 10, 6, 45)
  :lingering | :outages   => (0, 10, 6, 31)
  :lingering | :winters   => (0, 11, 8, 39)
  :changing  | :no_gaps   => (2, 14, 35, 46)
  :changing  | :scattered => (0, 13, 26, 45)
  :changing  | :outages   => (1, 13, 25, 45)
  :changing  | :winters   => (3, 28, 35, 46)
}

test "noise and missing months seldom make a step, and hardly ever a blame" {
  set_time_limit(120s)
  (noise, gaps) = (each(NoiseModel.all), each(Gaps.all))
  (most_blames, most_unresolved, _, _) = limits(noise, gaps)
  (blames, unresolved) = false_alarms(noise, gaps)
  expect blames <= most_blames
  expect unresolved <= most_unresolved
}

// Marks let two witnesses overrule the rest, so they could turn noise into blames.
test "with three sound stations marked steady, false blames stay within their limits" {
  set_time_limit(120s)
  (noise, gaps) = (each(NoiseModel.all), each(Gaps.all))
  counts = List.filled_by(24, seed => {
    stations = sound_stations(100 + seed, noise, gaps)
    analysis_of(stations, steady: [1, 6, 10]).verdicts.blames.size
  })

  expect counts.sum() <= limits(noise, gaps).0
}

test "real shifts are still caught through noise and missing months" {
  set_time_limit(120s)
  (noise, gaps) = (each(NoiseModel.all), each(Gaps.all))
  (_, _, least_small, least_large) = limits(noise, gaps)
  expect shifts_caught(noise, gaps, 30) >= least_small
  expect shifts_caught(noise, gaps, 50) >= least_large
}

test "every step of every pair backs just one blame, is refuted, or is listed as unresolved" (
  seed: u8,
  shifts: List<(u8, u8, i8)>,
) {
  var stations = sound_stations(seed, :mild, :outages)
  for (station, month, millimeters) in shifts {
    shift(edit stations[station % 12], month, millimeters)
  }

  results = analysis_of(stations)
  Verdicts { blames, unexplained, refuted } = results.verdicts
  listed = blames.flat_map(it => it.backers()) + unexplained + refuted
  for pair in results.survey.pairs {
    ours = listed.filter(it => pair.has(it.station) and pair.has(it.neighbor))
    expect ours.map(it => it.step.month).sorted() == pair.steps.map(it => it.month)
  }
}
