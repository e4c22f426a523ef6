import ./fixtures { exact_gauges, fill_in, gauges, round_off, shift, since_1970 }

test "a shared benchmark or a copied record isn't independent" {
  var stations = exact_gauges(5)
  stations[0].benchmark = "Town hall"
  stations[1].benchmark = "Town hall"
  stations[4].levels = stations[3].levels
  shift(edit stations[4], 0, 500)
  shift(edit stations[4], 90, 20)
  ties = Ties(since_1970(stations))
  step = Step { earliest: 100, month: 100, millimeters: 40 }
  expect ties.are_independent(0, 2, step) and ties.are_independent(2, 3, step)
  expect not ties.are_independent(2, 2, step)
  expect not ties.are_independent(0, 1, step)
  expect not ties.are_independent(3, 4, step) and not ties.are_independent(4, 3, step)
}

test "a record is a copy if it keeps in step nine months in ten" {
  (last_change, is_copy) = each((23, true), (24, false))
  var stations = exact_gauges(2)
  stations[1].levels = stations[0].levels
  for month in 1..=last_change { shift(edit stations[1], month, 1) }
  expect Ties(since_1970(stations)).share_record(0, 1) == is_copy
}

test "an edited month counts once toward the one in ten" {
  (edits, is_copy) = each((23, true), (24, false))
  var stations = exact_gauges(2)
  stations[1].levels = stations[0].levels
  for at in 0..edits { stations[1].levels[5 + 10 * at] = 0 }
  expect Ties(since_1970(stations)).share_record(0, 1) == is_copy
}

test "a year that's filled in from a neighbor only matters to a step within two years" {
  (from, to, is_independent) =
    each((76, 88, false), (112, 124, false), (75, 87, true), (113, 125, true), (95, 106, true))
  var stations = exact_gauges(2)
  fill_in(edit stations, 1, 0, from, to)
  shift(edit stations[1], from, 5)
  shift(edit stations[1], to, -5)
  step = Step { earliest: 100, month: 100, millimeters: 40 }
  expect Ties(since_1970(stations)).are_independent(0, 1, step) == is_independent
}

test "a record is a copy if it's a millimeter out either way, and not if it's any further" {
  (last, is_copy) = each((1, true), (2, false))
  var stations = exact_gauges(2)
  for month in 0..240 {
    stations[1].levels[month] = stations[0].levels[month].map(it => it + [-1, 0, last][month % 3])
  }

  expect Ties(since_1970(stations)).share_record(0, 1) == is_copy
}

test "separate gauges aren't copies, whichever units they're in" (seed: u16) {
  var stations = gauges(6, seed: seed)
  for at, unit in [10.0, 10.0, 25.4, 25.4] { round_off(edit stations[at], unit) }

  // By chance, as with seed 7767, two quiet records in inches can agree nine months in ten.
  by_chance = Int(keep_in_step(stations[2].levels, stations[3].levels))
  expect Ties(since_1970(stations)).count_records([0, 1, 2, 3, 4, 5]) == 6 - by_chance
}

test "two gauges aren't one because a third could be either of them rounded" {
  var stations = exact_gauges(3)
  round_off(edit stations[2], 25.4)
  for month, level in copy stations[2].levels {
    stations[0].levels[month] = level.map(it => it + 3 * (month % 3))
    stations[1].levels[month] = level.map(it => it + 2 * (month % 5))
  }

  ties = Ties(since_1970(stations))
  expect ties.share_record(0, 2) and ties.share_record(1, 2) and not ties.share_record(0, 1)
}
