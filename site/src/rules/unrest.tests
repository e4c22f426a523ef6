// A gauge that jumps, and is unsettled for some time beside that.
import random
import ./fixtures { disturb, gauges, january, shift }
import ./network { Station }
import ./outcomes { blames_on, expect_blames, findings_on, rows_of }
import ./series { difference, readings }
import ./steps { Step, coincide }

// Five stations, of which S2 rises by 300 mm in January 1980.
fn jumping(seed: Int) -> List<Station> {
  var stations = gauges(5, seed: seed)
  shift(edit stations[2], january(1980), 300)
  stations
}

test "a jump is blamed at its own month, however many of the next autumns read high" {
  var stations = jumping(each(1..=20))
  until = january(each(1981..=1984))
  disturb(edit stations[2], month => if 120 <= month < until and month % 12 >= 8 { 25 } else { 0 })
  blames = blames_on(stations)
  expect_blames(blames, [(2, january(1980), 300)])
  expect blames[0].step.earliest == january(1980) and blames[0].witnesses.size == 4
  shift(edit stations[2], january(1980), -blames[0].step.millimeters)
  expect findings_on(stations).all(it => it.step().millimeters.abs() <= 40)
}

test "a jump that five noisy years follow is blamed at its own month, and no neighbor denies it" {
  seed = each(1..=20)
  var stations = jumping(seed), rng = random.new(seed)
  disturb(edit stations[2], month => if january(1980) <= month < january(1985) {
    (20.0 * rng.normal()).round().to_int_clamped()
  } else {
    0
  })

  blames = blames_on(stations)
  expect_blames(blames, [(2, january(1980), 300)], margin: 30)
  expect rows_of(stations, blames[0]).all(row => row.stance != :level)
}

test "a jump that ends years of being stuck is blamed" {
  var stations = jumping(each(1..=20))
  stuck_at = stations[2].levels[january(1975) + 5]
  stations[2].levels[january(1975) + 5..january(1980)].fill(stuck_at)
  jump = Step { earliest: january(1980), month: january(1980), millimeters: 300 }
  expect blames_on(stations).any(it => it.station == 2 and coincide(it.step, jump))
}

// Ways in which a gauge can be unsettled.
type Unrest = some_seasons | noise | wandering

// Moves the readings of a run of months by up to `most` millimeters, or seldom more if it's noise.
fn unsettle(edit station: Station, from: Int, to: Int, most: Int, edit rng: random.Rng) {
  (unrest, first_month, length) = (Unrest.all[rng.below(3)], rng.below(12), rng.between(3, 9))
  offsets = List.filled_by(360, _ => rng.between(-most, most))
  disturb(edit station, month => if from <= month < to {
    match unrest {
      :some_seasons => if (month + first_month) % 12 < length { offsets[0] } else { 0 }
      :noise => (F64(most) / 2.0 * rng.normal()).round().to_int_clamped()
      :wandering => offsets[month / length]
    }
  } else {
    0
  })
}

test "whatever unrest is beside a far larger jump, accepting leaves no false stretch" (seed: u16) {
  var rng = random.new(seed), stations = gauges(5, seed: seed)
  (month, size) = (rng.between(24, 290), rng.between(150, 1000))
  jump = if rng.chance(0.5) { size } else { -size }
  (from, to) =
    (month - rng.between(0, 96) * rng.below(2), month + rng.between(0, 96) * rng.below(2))
  unsettle(edit stations[2], from, to, size / 10, edit rng)
  truth = copy stations[2].levels
  shift(edit stations[2], month, jump)

  // It may be put right again while the unrest lasts.
  if each(false, true) { shift(edit stations[2], month + rng.between(12, 48), -jump) }
  for blame in blames_on(stations).filter(it => it.step.millimeters.abs() > size / 2) {
    shift(edit stations[blame.station], blame.step.month, -blame.step.millimeters)
  }

  errors = readings(difference(stations[2].levels, truth))
  expect errors.all(error => error.abs() < size / 3)
}
