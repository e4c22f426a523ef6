import random
import ./fixtures { spells }

fn find_steps(series: [Int?]) -> List<Step> { search(series).steps }

fn series_of(months: Int, level: fn(Int) -> Int?) -> List<Int?> {
  List.filled_by(months, month => level(month))
}

fn from(start: Int, month: Int, millimeters: Int) -> Int {
  if month >= start { millimeters } else { 0 }
}

const seasons = [90, 70, 20, -30, -60, -80, -70, -40, 0, 30, 60, 85]

test "a clean step is found at its month, with its size and sign" {
  expect find_steps(series_of(240, month => 700 + from(100, month, -42)))
    == [Step { earliest: 100, month: 100, millimeters: -42 }]
}

test "a step has to be ten millimeters" {
  expect find_steps(series_of(240, month => from(100, month, 9))) == []
  expect find_steps(series_of(240, month => from(100, month, 10))).size == 1
}

test "seasons and drift don't change a step's size" {
  series = series_of(360, month => seasons[month % 12] + month + from(175, month, 30))
  expect find_steps(series) == [Step { earliest: 175, month: 175, millimeters: 30 }]
}

test "a shift that's put right after a year and a half is two steps" {
  series = series_of(360, month => from(150, month, 50) + from(168, month, -50))
  expect find_steps(series).map(step => (step.month, step.millimeters)) == [(150, 50), (168, -50)]
}

test "a step during a gap is dated by the readings on either side" {
  series = series_of(240, month => if 100 <= month < 120 { none } else { from(110, month, 35) })
  expect find_steps(series) == [Step { earliest: 100, month: 120, millimeters: 35 }]
}

test "a gap is too long to judge once fewer than twelve readings are in reach" {
  expect find_steps(series_of(300, month => if 100 <= month < 136 {
    none
  } else {
    from(110, month, 80)
  })).size == 1

  expect find_steps(series_of(300, month => if 100 <= month < 137 {
    none
  } else {
    from(110, month, 80)
  })) == []
}

test "a shift in the last few months isn't a step yet, and isn't given an earlier date" {
  months = each(1..12)
  expect find_steps(series_of(240, month => from(240 - months, month, 80))) == []
  expect find_steps(series_of(240, month => from(months, month, 80))) == []
  expect find_steps(series_of(240, month => from(228, month, 80))).map(step => step.month) == [228]
}

test "wild months aren't a step, unless they last a year" {
  months = each(1..12)
  expect find_steps(series_of(240, month => if 100 <= month < 100 + months { 900 } else { 0 }))
    == []
}

test "winters that go missing halfway through aren't a step" {
  series = series_of(360, month => if month > 180 and seasons[month % 12] > 0 {
    none
  } else {
    seasons[month % 12]
  })

  expect find_steps(series) == []
}

test "no pattern of gaps makes a step out of seasons and drift" (gaps: List<(u8, u8)>, slope: i8) {
  series = series_of(300, month => {
    if gaps.any(((start, length)) => start <= month < Int(start) + length % 40) { return none }
    7000 + seasons[month % 12] + month * slope
  })

  expect find_steps(series) == []
}

test "empty and short series have no steps" {
  months = each(0, 1, 12, 23)
  expect find_steps(series_of(months, month => from(11, month, 500))) == []
  expect find_steps(series_of(months, _ => none)) == []
}

test "any series can be searched" (levels: List<i16?>) {
  _ = find_steps(levels.repeat(3).map(level => level.map(it => Int(it))))
}

test "a series with the widest noise, jumps and bends that a file may have can be searched" (
  seed: u16,
) {
  var rng = random.new(seed)
  (noise, jump) = (each(0, 3, 5_000_000), each(50, 10_000_000))
  (bend, per_month) = (rng.below(1440), rng.between(-5000, 5000) * rng.below(2))
  _ = find_steps(series_of(1440, month => {
    steps = jump * ((month + seed) / 300 % 2)
    rng.between(-noise, noise) + steps + per_month * max(0, month - bend)
  }))
}

test "in noise, a step of four deviations is always found, and nothing else is" {
  for seed in 0..40 {
    var rng = random.new(seed)
    series = series_of(600, month => {
      if rng.chance(0.05) { return none }
      (10.0 * rng.normal()).round().to_int_clamped() + seasons[month % 12] + from(333, month, 40)
    })

    [step] = find_steps(series) else panic("seed {seed} should give one step")
    expect (step.month - 333).abs() <= 3 and (step.millimeters - 40).abs() <= 8
  }
}

test "a staircase of real steps isn't taken for drift" {
  spacing = each(30, 50, 100)
  steps = find_steps(series_of(600, month => 50 * (month / spacing)))
  expect steps.map(it => (Int(it.month), it.millimeters))
    == List.filled_by(600 / spacing - 1, at => ((at + 1) * spacing, 50))
}

test "a gauge that sinks steadily has no step, though it's only read every other year" {
  expect find_steps(series_of(600, month => if month % 24 < 12 { month } else { none })) == []
}

test "blank decades round a record don't change a step's size" {
  per_month = each(1, -1)
  series = series_of(600, month => if 200 <= month < 400 {
    per_month * month + from(300, month, 40)
  } else {
    none
  })

  expect find_steps(series) == [Step { earliest: 300, month: 300, millimeters: 40 }]
}

// The sizes that are found in a series that drifts, shifts once, and is read by spells.
fn sizes_through_gaps(seed: Int, millimeters: Int) -> List<Int> {
  var rng = random.new(seed)
  per_year = rng.between(-15, 15)
  is_read = spells(edit rng, 600)
  series = series_of(600, month => if is_read[month] {
    seasons[month % 12] + per_year * (month / 12) + from(300, month, millimeters)
  } else {
    none
  })

  find_steps(series).map(step => step.millimeters)
}

test "however long the gaps, drift is never a step, nor part of one" (seed: u16) {
  millimeters = each(0, 200)
  expect sizes_through_gaps(seed, millimeters).all(size => size == millimeters)
}

test "drift isn't part of a step where the gaps let the seasons pass for bends" {
  expect sizes_through_gaps(each(5372, 29098), 200).all(size => size == 200)
}

test "a step can show just where there are the readings to measure it" (seed: u16) {
  var rng = random.new(seed)
  series =
    spells(edit rng, 240).map(is_read => if is_read and rng.chance(0.7) { some(0) } else { none })
  for month in 0..240 {
    cut = month + (series[month..].find_where(level => level is not none) else break)
    (before, after) = (Stretch { from: 0, to: cut }, Stretch { from: cut, to: 240 })
    step = measure(series, before, after, compare_at_cut(series, before, after, 0))
    expect can_show_step(series, month) == (step is not none)
  }
}
