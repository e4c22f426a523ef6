// Puts a network together from the files that someone has chosen.
import unicode
import ./levels_file { read_levels }
import ./network { Network, Note, Position, Station }
import ./sheet { Row, Sheet, is_unknown }

pub type FileKind = levels | stations | notes

pub fn kind_of(sheet: Sheet) -> FileKind {
  if sheet.column("station") is none { return :levels }
  if sheet.column("note") is none or first_detail(sheet) is not none { :stations } else { :notes }
}

// A column that only a stations file has.
fn first_detail(sheet: Sheet) -> Text? {
  sheet.header.first_where(
    it => it.lower_ascii() is "latitude" | "longitude" | "benchmark" | "steady"
  )
}

// If none of the sheets has levels, the others describe the `current` network.
pub fn assemble(sheets: [Sheet], current: Network) -> Network {
  // So marks, positions, benchmarks and notes change no level, and `Work.load` keeps the decisions.
  claim if succeeds and sheets.all(it => kind_of(it) != :levels) {
    result.start == current.start and have_levels_of(result.stations, current)
  }

  var network = if sheets.last_where(it => kind_of(it) == :levels) is some(sheet) {
    read_levels(sheet)
  } else {
    current
  }

  for sheet in sheets {
    match kind_of(sheet) {
      :levels => continue
      :stations => network.stations = read_stations(sheet, network)
      :notes => network.notes = sheet.rows.map(row => read_note(sheet, row, network))
    }
  }

  network
}

spec fn have_levels_of(stations: [Station], network: Network) -> Bool {
  stations.size == network.stations.size
    and every at, station in stations { station.levels == network.stations[at].levels }
}

fn read_stations(sheet: Sheet, network: Network) -> List<Station> {
  claim if succeeds { have_levels_of(result, network) }

  if sheet.column("note") is not none and first_detail(sheet) is some(detail) {
    fail sheet.problem("has both a “note” and a “{detail}” column. Notes need a file of their own.")
  }

  if ["latitude", "benchmark", "steady"].all(name => sheet.column(name) is none) {
    fail sheet.problem(
      "has a “station” column, but no “latitude”, “benchmark”, “steady” or “note”."
    )
  }

  var stations = network.stations, described = Set<Int>()
  for row in sheet.rows {
    at = find_station(sheet, row, network)
    if described.has(at) { fail row.problem("{network.name(at)} already has a row.") }
    described.add(at)
    edit station = stations[at]
    if sheet.column("latitude") is not none { station.position = read_position(sheet, row) }
    if sheet.column("benchmark") is not none {
      name = sheet.cell(row, "benchmark")
      station.benchmark = if is_unknown(name) { "" } else { unicode.name_key(name) }
    }

    if sheet.column("steady") is not none { station.is_steady = read_mark(sheet, row) }
  }

  stations
}

fn read_position(sheet: Sheet, row: Row) -> Position? {
  (north, east) = (sheet.cell(row, "latitude"), sheet.cell(row, "longitude"))
  if is_unknown(north) and is_unknown(east) { return none }
  if north.to_float() is some(latitude)
      and latitude.abs() <= 90.0
      and east.to_float() is some(longitude)
      and longitude.abs() <= 360.0 {
    return Position { latitude, longitude }
  }

  fail row.problem("“{north}, {east}” isn't a position in decimal degrees.")
}

fn read_mark(sheet: Sheet, row: Row) -> Bool {
  cell = sheet.cell(row, "steady")
  if cell.lower_ascii() == "yes" { return true }
  if cell.lower_ascii() == "no" or is_unknown(cell) { return false }
  fail row.problem("“steady” takes yes or no, and not “{cell}”.")
}

fn read_note(sheet: Sheet, row: Row, network: Network) -> Note {
  date =
    row.read_month(sheet.cell(row, if sheet.column("month") is none { "date" } else { "month" }))
  Note {
    station: find_station(sheet, row, network),
    month: network.start.months_until(date),
    text: sheet.cell(row, "note"),
  }
}

fn find_station(sheet: Sheet, row: Row, network: Network) -> Int {
  name = sheet.cell(row, "station")
  network.stations.find_where(station => unicode.name_key(station.name) == unicode.name_key(name))
    else fail row.problem("there are no levels for “{name}”.")
}

// How many of a network's positions, benchmarks, steady marks and notes another goes without.
pub data Losses { positions: Int, benchmarks: Int, marks: Int, notes: Int }

pub fn losses(current: Network, next: Network) -> Losses {
  var positions = 0, benchmarks = 0, marks = 0
  for station in current.stations {
    name = unicode.name_key(station.name)
    after: read Station? = next.stations.first_where(other => unicode.name_key(other.name) == name)
    if station.position is not none and after?.position is none { positions += 1 }
    if station.benchmark != "" and (after?.benchmark else "") == "" { benchmarks += 1 }
    if station.is_steady and not (after?.is_steady else false) { marks += 1 }
  }

  kept = Set.of(next.notes.map(note => spelled_out(next, note)))
  notes = current.notes.count(note => not kept.has(spelled_out(current, note)))
  Losses { positions, benchmarks, marks, notes }
}

// A note's station and month are numbered within its own network, so they can't be compared.
fn spelled_out(network: Network, note: Note) -> Text {
  "{unicode.name_key(network.name(note.station))} {network.date(note.month)} {note.text}"
}
