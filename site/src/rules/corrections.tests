test "a correction moves one station from its month on, and fills no gap" {
  var ledger = Ledger()
  _ = ledger.accept(3, 1, -40)
  _ = ledger.accept(3, 3, 5)
  expect ledger.apply(3, [100, 140, none, 135]) == [100, 100, none, 100]
  expect ledger.apply(2, [100, 140, none, 135]) == [100, 140, none, 135]
}

test "removing the earlier of two corrections keeps the later" {
  var ledger = Ledger()
  earlier = ledger.accept(0, 1, -40)
  _ = ledger.accept(0, 2, 5)
  ledger.remove(earlier)
  ledger.remove(earlier)
  expect ledger.apply(0, [1, 2, 3]) == [1, 2, 8]
}

test "removing every correction recovers the record" (
  levels: List<i16?>,
  changes: List<(u8, Amount)>,
) {
  original = levels.map(level => level.map(it => Int(it)))
  var ledger = Ledger(), ids = List<Int>()
  for (month, amount) in changes { ids.push(ledger.accept(0, month, amount)) }
  for id in ids { ledger.remove(id) }
  expect ledger.apply(0, original) == original
}
