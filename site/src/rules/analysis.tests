import ./fixtures { coast, network_of, shift, silence }
import ./network { Station }

fn verdicts_on(stations: List<Station>) -> Verdicts {
  analyze(network_of(stations), Ledger()).verdicts
}

// The station, the month and the size of each blame.
fn blamed(stations: List<Station>) -> List<(Int, Int, Int)> {
  verdicts_on(stations).blames
    .map(it => (Int(it.station), Int(it.step.month), it.step.millimeters))
    .sorted()
}

test "the station that moved is blamed, wherever it is in the list" {
  moved = each(0..6)
  var stations = coast(6)
  shift(edit stations[moved], 100, -35)
  expect blamed(stations) == [(moved, 100, -35)]
  expect verdicts_on(stations).unexplained == []
}

test "two neighbors are enough, and one isn't" {
  var stations = coast(3)
  shift(edit stations[0], 100, 40)
  expect blamed(stations) == [(0, 100, 40)]
  _ = stations.pop()
  expect blamed(stations) == []
  expect verdicts_on(stations).unexplained.map(it => (it.station, it.neighbor)) == [(0, 1)]
}

test "two neighbors on one benchmark count once, and are blamed when it moves" {
  var stations = coast(4)
  for twin in [1, 2] {
    stations[twin].benchmark = "Town hall"
    shift(edit stations[twin], 100, 40)
  }

  expect blamed(stations) == [(1, 100, 40), (2, 100, 40)]
  _ = stations.pop()
  expect blamed(stations) == []
}

test "a neighbor that's loaded twice counts once" {
  var stations = coast(3)
  shift(edit stations[1], 100, 40)
  stations[2].levels = stations[1].levels
  expect blamed(stations) == []
}

test "neighbors have to agree on the direction, the size and the date" {
  (month, millimeters) = each((100, -40), (100, 81), (107, 40))
  var stations = coast(3)
  shift(edit stations[1], 100, 40)
  shift(edit stations[2], month, millimeters)
  expect blamed(stations).all(blame => blame.0 != 0)
}

test "a steady station isn't blamed when two of its neighbors move together" {
  var stations = coast(5)
  shift(edit stations[1], 100, 40)
  shift(edit stations[3], 100, 40)
  expect blamed(stations) == [(1, 100, 40), (3, 100, 40)]
}

test "nobody is blamed when half of the stations move and half don't" {
  var stations = coast(4)
  shift(edit stations[2], 100, 40)
  shift(edit stations[3], 100, 40)
  expect blamed(stations) == []
}

test "a neighbor that wasn't recording isn't a witness" {
  var stations = coast(3)
  shift(edit stations[0], 100, 40)
  silence(edit stations[2], 50, 100)
  expect blamed(stations) == []
}

test "neighbors' gaps don't delay the date" {
  var stations = coast(4)
  shift(edit stations[0], 100, 40)
  silence(edit stations[1], 95, 115)
  silence(edit stations[2], 95, 115)
  expect verdicts_on(stations).blames.map(it => (it.step.earliest, it.step.month)) == [(100, 100)]
}

test "a correction clears its step from every pair" {
  var stations = coast(5), ledger = Ledger()
  shift(edit stations[2], 100, 40)
  _ = ledger.accept(2, 100, -40)
  expect analyze(network_of(stations), ledger).pairs.all(pair => pair.steps.is_empty())
}
