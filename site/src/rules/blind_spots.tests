// A neighbor that was out between two of a station's steps.
import random
import ./fixtures { gauges, january, rebuilt, shift, silence }
import ./network { Station }
import ./outcomes { analysis_of, blames_on, expect_blames, findings_on, rows_of }
import ./spans { Span }
import ./testimony { Stance }

// S2 moves by one amount in January 1980, and by another in a later month.
fn moving_twice(count: Int, seed: Int, first: Int, later: Int, second: Int) -> List<Station> {
  var stations = gauges(count, seed: seed)
  shift(edit stations[2], january(1980), first)
  shift(edit stations[2], later, second)
  stations
}

// What S3's row says in each blame.
fn stances_of_s3(stations: List<Station>) -> List<Stance?> {
  blames_on(stations)
    .map(blame => rows_of(stations, blame).first_where(it => it.neighbor == 3)?.stance)
}

test "a neighbor that missed a temporary shift doesn't deny it, marked or not" {
  count = each(4, 5)
  var stations = moving_twice(count, each(1..=20), 80, january(1982), -80)
  stations[3].is_steady = each(false, true)
  span = Span { id: 1, station: 3, first: january(1980), last: january(1982) - 1, reason: "Silted" }
  with_span = analysis_of(stations, spans: [span]).verdicts
  silence(edit stations[3], january(1980), january(1982))
  blames = blames_on(stations)
  expect_blames(blames, [(2, january(1980), 80), (2, january(1982), -80)])
  expect blames.all(it => it.witnesses.size == count - 2) and findings_on(stations).size == 2
  expect stances_of_s3(stations) == [:silent, :silent]
  expect with_span.blames.sorted_by(it => it.step.month) == blames and with_span.unexplained == []
}

test "a steady neighbor with eleven readings from a temporary shift doesn't deny it" {
  var stations = moving_twice(5, each(1..=20), 80, january(1981) + 6, -80)
  stations[3].is_steady = true
  silence(edit stations[3], january(1980) + 5, january(1981))
  expect_blames(blames_on(stations), [(2, january(1980), 80), (2, january(1981) + 6, -80)])
  expect stances_of_s3(stations) == [:silent, :silent]
}

test "a steady neighbor that sees two shifts as one is a witness to neither" {
  var stations = moving_twice(5, each(1..=20), 50, january(1982), 50)
  stations[3].is_steady = true
  silence(edit stations[3], january(1980), january(1982))
  expect_blames(blames_on(stations), [(2, january(1980), 50), (2, january(1982), 50)])
  expect stances_of_s3(stations) == [:silent, :silent] and findings_on(stations).size == 2
}

test "a neighbor with thirteen readings among three shifts, but few from each level, is no witness" {
  var stations = moving_twice(5, 1, 108, 149, -78)
  shift(edit stations[2], 165, 118)
  stations[3].is_steady = true
  silence(edit stations[3], 124, 149)
  silence(edit stations[3], 158, 165)
  expect_blames(blames_on(stations), [(2, 120, 108), (2, 149, -78), (2, 165, 118)])
  expect stances_of_s3(stations) == [:silent, :silent, :silent]
}

test "whichever readings a neighbor loses between a station's steps, its blames are the same" (
  seed: u16,
) {
  var rng = random.new(seed), stations = gauges(rng.between(4, 5), seed: seed)
  var planted = List<(Int, Int, Int)>(), month = rng.between(48, 150)
  for _ in 0..rng.between(2, 3) {
    // Half of the shifts put the station back where it began.
    (total, size) = (planted.sum(it => it.2), rng.between(40, 150) * (2 * rng.below(2) - 1))
    planted.push((2, month, if total.abs() >= 40 and rng.chance(0.5) { -total } else { size }))
    month += rng.between(14, 40)
  }

  for (_, from, millimeters) in planted { shift(edit stations[2], from, millimeters) }
  for out in 3..stations.size {
    stations[out].is_steady = rng.chance(0.5)
    for at in 1..planted.size {
      var months = List.filled_by(planted[at].1 - planted[at - 1].1, it => planted[at - 1].1 + it)
      rng.shuffle(edit months)
      for lost in months[rng.between(0, 14) * rng.below(2)..] { stations[out].levels[lost] = none }
    }
  }

  blames = blames_on(stations)
  expect_blames(blames, planted)
  expect blames.all(blame => rows_of(stations, blame).all(row => row.stance != :level))
}

test "neighbors that were out don't refute a temporary shift that just one other saw" {
  var stations = moving_twice(5, each(1..=5), 80, january(1982), -80)
  for out in [1, 3, 4] { silence(edit stations[out], january(1980), january(1982)) }
  expect findings_on(stations).map(it => (it is :unresolved(_), Int(it.month())))
    == [(true, january(1980)), (true, january(1982))]
}

test "neighbors that missed the level that a gauge came back at don't count against its warning" {
  var stations = rebuilt(1985, 200, seed: each(1..=5))
  shift(edit stations[2], january(1987), -200)
  for out in [3, 4] { silence(edit stations[out], january(1985), january(1987)) }
  expect findings_on(stations).map(it => (it is :warned(_), it is :blamed(_), Int(it.month())))
    == [(true, false, january(1985)), (false, true, january(1987))]
}
