// A neighbor that was out between two of a station's steps.
import ./analysis { analyze_without }
import ./corrections { Ledger }
import ./findings { Stance }
import ./fixtures { gauges, january, shift, silence, since_1970 }
import ./network { Station }
import ./outcomes { blames_on, expect_blames, findings_on, rows_of }
import ./spans { Span }

// S2 moves by one amount in January 1980, and by another in a later month.
fn moving_twice(count: Int, seed: Int, first: Int, later: Int, second: Int) -> List<Station> {
  var stations = gauges(count, seed: seed)
  shift(edit stations[2], january(1980), first)
  shift(edit stations[2], later, second)
  stations
}

// What S3's row says in each blame.
fn stances_of_s3(stations: List<Station>) -> List<Stance?> {
  blames_on(stations)
    .map(blame => rows_of(stations, blame).first_where(it => it.neighbor == 3)?.stance)
}

test "a neighbor that missed a temporary shift doesn't deny it, marked or not" {
  count = each(4, 5)
  var stations = moving_twice(count, each(1..=20), 80, january(1982), -80)
  stations[3].is_steady = each(false, true)
  span = Span { id: 1, station: 3, first: january(1980), last: january(1982) - 1, reason: "Silted" }
  with_span = analyze_without(since_1970(stations), Ledger(), [span]).verdicts
  silence(edit stations[3], january(1980), january(1982))
  blames = blames_on(stations)
  expect_blames(blames, [(2, january(1980), 80), (2, january(1982), -80)])
  expect blames.all(it => it.witnesses.size == count - 2) and findings_on(stations).size == 2
  expect stances_of_s3(stations) == [:silent, :silent]
  expect with_span.blames.sorted_by(it => it.step.month) == blames and with_span.unexplained == []
}

test "nor does a steady one that has eleven readings from it" {
  var stations = moving_twice(5, each(1..=20), 80, january(1981) + 6, -80)
  stations[3].is_steady = true
  silence(edit stations[3], january(1980) + 5, january(1981))
  expect_blames(blames_on(stations), [(2, january(1980), 80), (2, january(1981) + 6, -80)])
  expect stances_of_s3(stations) == [:silent, :silent]
}

test "a steady neighbor that sees two shifts as one is a witness to neither" {
  var stations = moving_twice(5, each(1..=20), 50, january(1982), 50)
  stations[3].is_steady = true
  silence(edit stations[3], january(1980), january(1982))
  expect_blames(blames_on(stations), [(2, january(1980), 50), (2, january(1982), 50)])
  expect stances_of_s3(stations) == [:silent, :silent] and findings_on(stations).size == 2
}
