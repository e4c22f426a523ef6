import random

test "how much noise lingers is told through seasons, drift, a step and sparse readings" {
  (memory, spacing) = each((0.0, 1), (0.5, 1), (0.9, 1), (0.9, 3))
  var rng = random.new(1), own = 0.0, series = List<Int?>()
  for month in 0..6000 {
    own = memory * own + 50.0 * rng.normal()
    level = own.to_int_clamped() + 40 * (month % 12) + month + if month < 999 { 0 } else { 800 }
    series.push(if month % spacing == 0 { level } else { none })
  }

  expect (Noise(series).memory - memory).abs() < 0.05
}

test "noise is taken to linger if the readings can't tell" {
  expect Noise(List.filled_by(600, month => if month % 12 == 0 { some(7) } else { none })).memory
    == 1.0
  expect Noise([]).memory == 1.0
}

test "a reading that's used twice, or lingers into the next, is less evidence than two" {
  expect Noise { scatter: 1, memory: 0.0 }.variance_of_sum([3, 4]) == 2.0
  expect Noise { scatter: 1, memory: 0.0 }.variance_of_sum([3, 3]) == 4.0
  expect Noise { scatter: 1, memory: 0.5 }.variance_of_sum([6, 3, 4])
    == 3.0 + 2.0 * (0.5 + 0.25 + 0.125)
}
