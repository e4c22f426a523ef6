import ./levels_file { write_levels }
import ./sample { sample_network }
import ./sheet { read_sheet }

fn load(texts: [Str]) -> Network {
  assemble(texts.map(text => read_sheet("x.csv", text)), sample_network())
}

fn refusal(text: Str) -> Text {
  _ = load([text]) catch e { return e.message }
  "accepted"
}

test "rows may be in any order, and every way of leaving out a month is a gap" {
  network = load([
    "Month;A;B\n2000-03;7003.0;-999\n1999-11-15;7000;-980\n1999-12;-999;NA\n2000-02;;-99999\n",
  ])
  expect "{network.start}" == "1999-11"
  expect network.stations[0].levels == [7000, none, none, none, 7003]
  expect network.stations[1].levels == [-980, none, none, none, -999]
}

test "stations and notes are matched by name, whichever file comes first" {
  network = load([
    "station,month,note\nb,1999-12,\"New pier, new staff\"",
    "station,latitude,longitude,benchmark\nB,57.5,-4,Town Hall\nA,,,town hall",
    "month,A,B\n2000-01,1,2\n2000-02,3,4",
  ])
  expect network.notes == [Note { station: 1, month: -1, text: "New pier, new staff" }]
  expect network.stations[1].position == Position { latitude: 57.5, longitude: -4.0 }
  expect network.share_benchmark(0, 1)
}

test "levels that are written read back the same" {
  network = sample_network()
  levels = network.stations.map(station => station.levels)
  text = write_levels(network, levels)
  expect load([text]).stations.map(station => station.levels) == levels
}

test "a mistake is refused, with its place" {
  expect refusal("") == "x.csv is empty."
  expect refusal("month,A,B") == "x.csv needs rows for at least two months."
  expect refusal("month,A,a") == "x.csv needs a different name for each station."
  expect refusal("2000-01,1,2")
    == "x.csv needs a header with “month” and then at least two stations."
  top = "month,A,B\n2000-01,1,2\n"
  expect refusal("{top}2000-01,1,2") == "x.csv, line 3: 2000-01 already has a row."
  expect refusal("{top}2000-13,1,2") == "x.csv, line 3: “2000-13” isn't a month such as 1994-06."
  expect refusal("{top}9000-01,1,2") == "x.csv, line 3: 9000 isn't a year from 1700 to 2200."
  expect refusal("{top}2000-02,7.012,2")
    == "x.csv, line 3: “7.012” isn't a whole number of millimeters."
  expect refusal("{top}2000-02,1") == "x.csv, line 3: it has 2 cells, but the header has 3."
  expect refusal("station,month,note\nOz,2000-01,Hi")
    == "x.csv, line 2: there are no levels for “Oz”."
}
