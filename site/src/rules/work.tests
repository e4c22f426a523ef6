import time { YearMonth }
import ./fixtures { coast, network_of, shift }

test "corrections outlast new names, but not another reading, date or station" {
  sample = network_of(coast(3))
  var renamed = sample, edited = coast(3)
  renamed.stations[0].name = "Z"
  shift(edit edited[2], 239, 1)
  (next, kept) = each(
    (renamed, 1),
    (network_of(edited), 0),
    (Network { ..sample, start: YearMonth { year: 2000, month: 2 } }, 0),
    (network_of(coast(4)), 0),
  )
  var work = Work()
  _ = work.accept(0, 100, -40)
  work.load(next, sample)
  expect work.loaded == next and work.ledger.entries.size == kept
}
