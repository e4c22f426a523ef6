// Reads and writes levels as CSV, with a row for each month and a column for each station.
import csv
import unicode
import ./corrections { most_millimeters }
import ./missing_codes { without_missing_codes }
import ./network { Network, Station }
import ./sheet { Row, Sheet, is_unknown }

pub fn read_levels(sheet: Sheet) -> Network {
  names = station_names(sheet)
  dates = sheet.rows.map(row => row.read_month(row.cells[0]))
  if dates.size < 2 { fail sheet.problem("needs rows for at least two months.") }
  in_order = dates.sorted()
  (start, months) = (in_order[0], in_order[0].months_until(in_order[dates.size - 1]) + 1)
  var columns = List.filled(names.size, List<Int?>.filled(months, none))
  for at, row in sheet.rows {
    if dates[..at].has(dates[at]) { fail row.problem("{dates[at]} already has a row.") }
    if row.cells.size != sheet.header.size {
      fail row.problem("it has {row.cells.size} cells, but the header has {sheet.header.size}.")
    }

    for station, cell in row.cells[1..] {
      columns[station][start.months_until(dates[at])] = read_level(row, cell)
    }
  }

  stations = List.filled_by(names.size, at => Station {
    name: names[at],
    levels: without_missing_codes(columns[at]),
  })

  Network { start, months, stations }
}

fn station_names(sheet: Sheet) -> List<Text> {
  if sheet.header.size < 3 or sheet.header[0].lower_ascii() is not "month" | "date" {
    fail sheet.problem("needs a header with “month” and then at least two stations.")
  }

  names = sheet.header[1..].list()
  if names.has("") or Set.of(names.map(name => unicode.name_key(name))).size < names.size {
    fail sheet.problem("needs a different name for each station.")
  }

  names
}

fn read_level(row: Row, cell: Str) -> Int? {
  if is_unknown(cell) { return none }
  level = (cell.strip_suffix(".0") else cell).to_int()
    else fail row.problem("“{cell}” isn't a whole number of millimeters.")
  if not (-most_millimeters <= level <= most_millimeters) {
    fail row.problem("{cell} mm is more than ten kilometers.")
  }

  level
}

pub fn write_levels(network: Network, levels: [List<Int?>]) -> Text {
  var out = csv.Writer.for_people(',')
  out.write_row(["month"] + network.stations.map(station => station.name))
  for month in 0..network.months {
    out.write_cell("{network.date(month)}")
    for series in levels {
      out.write_cell(series[month].map(level => "{level}") else "")
    }

    out.end_row()
  }

  out.take_text()
}
