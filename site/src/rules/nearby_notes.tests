import ./corrections { Ledger }
import ./fixtures { exact_gauges, shift, silence, since_1970 }
import ./listing { list_findings }
import ./outcomes { analysis_of }

test "nearby notes are within a year of the gap, at the station and then at its neighbors" {
  var stations = exact_gauges(9)
  shift(edit stations[0], 100, 40)
  silence(edit stations[0], 90, 100)
  entries = [(1, 95), (0, 113), (0, 112), (0, 77), (0, 78), (8, 100)]
  notes = entries.map(((station, month)) => Note { station, month, text: "" })
  network = Network { ..since_1970(stations), notes }
  results = analysis_of(stations)
  near = notes_near(network, results.survey.pairs, list_findings(results, Ledger())[0])
  expect near.map(note => (note.station, note.month)) == [(0, 78), (0, 112), (1, 95)]
}
