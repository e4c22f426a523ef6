// A gauge that jumps, and is unsettled for some time beside that.
import random
import ./fixtures { disturb, gauges, january, shift }
import ./network { Station }
import ./outcomes { blames_on, expect_blames, findings_on, rows_of }
import ./pairs { coincide }
import ./steps { Step }

// Five stations, of which S2 rises by 300 mm in January 1980.
fn jumping(seed: Int) -> List<Station> {
  var stations = gauges(5, seed: seed)
  shift(edit stations[2], january(1980), 300)
  stations
}

test "a jump is blamed at its own month, however many of the next autumns read high" {
  var stations = jumping(each(1..=20))
  until = january(each(1981..=1984))
  disturb(edit stations[2], month => if 120 <= month < until and month % 12 >= 8 { 25 } else { 0 })
  blames = blames_on(stations)
  expect_blames(blames, [(2, january(1980), 300)])
  expect blames[0].step.earliest == january(1980) and blames[0].witnesses.size == 4
  shift(edit stations[2], january(1980), -blames[0].step.millimeters)
  expect findings_on(stations).all(it => it.step().millimeters.abs() <= 40)
}

test "so is one that five noisy years follow, and no neighbor denies it" {
  seed = each(1..=20)
  var stations = jumping(seed), rng = random.new(seed)
  disturb(edit stations[2], month => if january(1980) <= month < january(1985) {
    (20.0 * rng.normal()).round().to_int_clamped()
  } else {
    0
  })

  blames = blames_on(stations)
  expect_blames(blames, [(2, january(1980), 300)], margin: 30)
  expect rows_of(stations, blames[0]).all(row => row.stance != :level)
}

test "a jump that ends years of being stuck is blamed" {
  var stations = jumping(each(1..=20))
  stuck_at = stations[2].levels[january(1975) + 5]
  stations[2].levels[january(1975) + 5..january(1980)].fill(stuck_at)
  jump = Step { earliest: january(1980), month: january(1980), millimeters: 300 }
  expect blames_on(stations).any(it => it.station == 2 and coincide(it.step, jump))
}
