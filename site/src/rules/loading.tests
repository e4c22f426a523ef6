import random
import ./levels_file { write_levels }
import ./sample { sample_network }
import ./sheet { read_sheet }
import ./ties { Ties }

fn assembled(texts: [Str]) -> Network {
  assemble(texts.map(text => read_sheet("x.csv", text)), sample_network())
}

fn refusal(text: Str) -> Text {
  _ = assembled([text]) catch e { return e.message }
  "accepted"
}

test "rows may be in any order, and every way of leaving out a month is a gap" {
  network = assembled([
    "Month;A;B\n2000-03;7003.0;-999\n1999-11-15;7000;-980\n1999-12;-999;NA\n2000-02;;-99999\n",
  ])
  expect "{network.start}" == "1999-11"
  expect network.stations[0].levels == [7000, none, none, none, 7003]
  expect network.stations[1].levels == [-980, none, none, none, -999]
}

// A's levels, if it reads within 150 mm of −700 apart from the months that are written as −999.
fn levels_with_codes(is_coded: fn(Int) -> Bool) -> List<Int?> {
  rows = List.filled_by(240, month => {
    level = if is_coded(month) { -999 } else { -850 + 10 * (7 * month % 30) }
    "{2000 + month / 12}-{(month % 12 + 1).zero_pad(2)},{level},0\n"
  })

  assembled(["month,A,B\n{rows.join("")}"]).stations[0].levels
}

test "a code that's close to real levels is still a gap, if it runs on or is the commonest value" {
  (from, to, spacing) = each((100, 103, 1), (100, 140, 1), (120, 240, 2))
  levels = levels_with_codes(month => from <= month < to and month % spacing == 0)
  for month, level in levels {
    expect (level is none) == (from <= month < to and month % spacing == 0)
  }
}

test "a level that just happens to equal a code is kept" {
  expect levels_with_codes(month => month is 7 | 8 | 90).count(it => it == -999) == 3
}

// A's levels as they're read back from a file.
fn read_back(levels: [Int]) -> List<Int?> {
  rows =
    List.filled_by(levels.size, at => "{2000 + at / 12}-{(at % 12 + 1).zero_pad(2)},{levels[at]},1")
  assembled(["month,A,B\n{rows.join("\n")}"]).stations[0].levels
}

test "0, −99 and 32767 are missing just if no ordinary reading is within half a meter" (seed: u16) {
  var rng = random.new(seed)
  middle = each(0, -700, 700, 7000, 33400) + rng.between(-100, 100)
  ordinary = List
    .filled_by(40, _ => middle + rng.between(-100, 100))
    .filter(level => level is not 0 | -99 | 32767)
  var written = copy ordinary
  for _ in 0..rng.between(1, 60) {
    written.insert(rng.below(written.size), [0, -99, 32767][rng.below(3)])
  }

  expect read_back(written)
    == written.map(level => if ordinary.any(it => (it - level).abs() <= 500) {
      some(level)
    } else {
      none
    })
}

test "half a meter is near enough, and other codes don't count as ordinary readings" {
  expect read_back([500, 0, -99]) == [500, 0, none] and read_back([501, 0]) == [501, none]
  expect read_back([7000, 0, -99, -999, 32767]) == [7000, none, none, none, none]
  expect read_back([-150, 0, 0, 0, 150, -99, -99, -99]) == [-150, 0, 0, 0, 150, -99, -99, -99]
}

test "stations and notes are matched by name, whichever file comes first" {
  network = assembled([
    "station,month,note\nb,1999-12,\"New pier, new staff\"",
    "station,latitude,longitude,benchmark\nB,57.5,-4,Town Hall\nA,,,town hall",
    "month,A,B\n2000-01,1,2\n2000-02,3,4",
  ])
  expect network.notes == [Note { station: 1, month: -1, text: "New pier, new staff" }]
  expect network.stations[1].position == Position { latitude: 57.5, longitude: -4.0 }
  expect Ties(network).share_benchmark(0, 1)
}

test "levels that are written read back the same" {
  network = sample_network()
  levels = network.stations.map(station => station.levels)
  text = write_levels(network, levels)
  expect assembled([text]).stations.map(station => station.levels) == levels
}

test "a mistake is refused, with its place" {
  expect refusal("") == "x.csv is empty."
  expect refusal("month,A,B") == "x.csv needs rows for at least two months."
  expect refusal("month,A,a") == "x.csv needs a different name for each station."
  expect refusal("2000-01,1,2")
    == "x.csv needs a header with “month” and then at least two stations."
  top = "month,A,B\n2000-01,1,2\n"
  expect refusal("{top}2000-01,1,2") == "x.csv, line 3: 2000-01 already has a row."
  expect refusal("{top}2000-13,1,2") == "x.csv, line 3: “2000-13” isn't a month such as 1994-06."
  expect refusal("{top}9000-01,1,2") == "x.csv, line 3: 9000 isn't a year from 1700 to 2200."
  expect refusal("{top}2000-02,7.012,2")
    == "x.csv, line 3: “7.012” isn't a whole number of millimeters."
  expect refusal("{top}2000-02,1") == "x.csv, line 3: it has 2 cells, but the header has 3."
  expect refusal("station,month,note\nOz,2000-01,Hi")
    == "x.csv, line 2: there are no levels for “Oz”."
}

test "stations whose benchmark is NA don't share one" {
  network = assembled(["month,A,B\n2000-01,1,2\n2000-02,3,5", "station,benchmark\nA,NA\nB,NA"])
  expect not Ties(network).share_benchmark(0, 1)
}

test "each way of leaving a cell blank means the same in every column" {
  blank = each("", "NA", "n/a", "NaN")
  network = assembled([
    "month,A,B\n2000-01,{blank},2\n2000-02,3,5",
    "station,latitude,longitude,benchmark,steady\nA,{blank},{blank},{blank},{blank}",
  ])
  expect network.stations[0] == Station { name: "A", levels: [none, 3] }
}

test "nothing counts as lost when the same details come with other columns and dates" {
  stations = "station,latitude,longitude,benchmark,steady\nB,57,-8,Town hall,yes"
  notes = "station,month,note\nB,2000-02,New pier"
  current = assembled(["month,A,B\n2000-01,1,2\n2000-02,3,5", stations, notes])
  levels = "month,b,A\n1999-12,1,2\n2000-02,3,5"
  expect losses(current, assembled([levels, stations, notes]))
    == Losses { positions: 0, benchmarks: 0, marks: 0, notes: 0 }
  expect losses(current, assembled([levels]))
    == Losses { positions: 1, benchmarks: 1, marks: 1, notes: 1 }
}

test "a mark is yes or no in either case, and a later file changes just the stations in it" {
  (cell, is_steady) =
    each(("yes", true), ("YES", true), (" Yes ", true), ("no", false), ("NO", false), ("", false))
  network = assembled([
    "month,A,B,C\n2000-01,1,2,3\n2000-02,3,5,8",
    "station,steady\nA,yes\nB,{each("yes", "no")}",
    "Station,Steady\nb,{cell}",
  ])
  expect network.stations.map(it => it.is_steady) == [true, is_steady, false]
}

test "a mark other than yes or no is refused, and so is a stations file with nothing to say" {
  cell = each("maybe", "y", "true", "1", "0")
  expect refusal("station,steady\nSaltness,yes\nKelda Bay,{cell}")
    == "x.csv, line 3: “steady” takes yes or no, and not “{cell}”."
  expect refusal("station,stable\nSaltness,yes")
    == "x.csv has a “station” column, but no “latitude”, “benchmark”, “steady” or “note”."
}

test "a second row for a station is refused, with its line" {
  last = each("Kelda Bay,Church", "Kelda Bay,Pier")
  expect refusal("station,benchmark\nSaltness,Pier\nKelda Bay,Pier\n{last}")
    == "x.csv, line 4: Kelda Bay already has a row."
}

test "notes can't share a file with marks, but a station may have many" {
  text = each(
    "station,steady,note\nSaltness,yes,Leveled",
    "station,steady,date,note\nSaltness,yes,1990-01,Leveled",
  )
  expect refusal(text)
    == "x.csv has both a “note” and a “steady” column. Notes need a file of their own."
  expect assembled([
    "station,month,note\nSaltness,1990-01,Leveled\nSaltness,1990-01,Painted",
  ]).notes.size == 2
}

type Detail = position | benchmark | steady | note

// Each station has three spellings, and each row has other values than the rest.
test "whatever a file says of the stations is either loaded or refused" (
  details: List<Detail>,
  picks: List<u8>,
) {
  (columns, rows) =
    (Detail.all.filter(it => details.has(it)), picks.first_items(3).map(it => Int(it)))
  header = columns.map(it => ["latitude,longitude", "benchmark", "steady", "date,note"][Int(it)])
  lines = List.filled_by(rows.size, at => {
    name = ["A", "B", "C", "a", "b", "c", " A", " B", " C"][rows[at] % 9]
    cells = ["{at},{at}", "mark {at}", if at == 0 { "yes" } else { "no" }, "2000-01,note {at}"]
    "{name},{columns.map(it => cells[Int(it)]).join(",")}"
  })

  file = "station,{header.join(",")}\n{lines.join("\n")}"
  network = assembled(["month,A,B,C\n2000-01,1,2,3\n2000-02,3,5,8", file]) catch _ {
    has_repeat = Set.of(rows.map(it => it % 3)).size < rows.size
    expect columns.is_empty() or if columns.has(:note) { columns.size > 1 } else { has_repeat }
    return
  }

  for at, pick in rows {
    station = network.stations[pick % 3]
    for column in columns {
      expect match column {
        :position => station.position == Position { latitude: F64(at), longitude: F64(at) }
        :benchmark => station.benchmark == "mark {at}"
        :steady => station.is_steady == (at == 0)
        :note => network.notes.has(Note { station: pick % 3, month: 0, text: "note {at}" })
      }
    }
  }
}
