// A CSV file as rows of trimmed cells, which remember where they came from for the sake of errors.
import csv
import time { YearMonth }

pub data Problem { message: Text }

pub data Row { file: Text, line: Int, cells: List<Text> }
pub data Sheet { file: Text, header: List<Text>, rows: List<Row> }

pub fn read_sheet(file: Str, text: Str) -> Sheet {
  separator = csv.guess_separator(text)
  repaired = csv.repair(text, separator)
  var reader = csv.reader(repaired, separator), rows = List<Row>()
  loop {
    has_row = reader.next() catch e { fail Problem { message: "{file} isn't CSV: {e}" } }
    if not has_row { break }
    cells = reader.row.map(cell => csv.unescape_formula(cell.trim()))
    if cells.any(cell => cell != "") { rows.push(Row { file, line: reader.line, cells }) }
  }

  if rows.is_empty() { fail Problem { message: "{file} is empty." } }
  header = rows.remove(0).cells
  Sheet { file, header, rows }
}

pub fn Sheet.problem(self, detail: Str) -> Problem { Problem { message: "{@file} {detail}" } }

pub fn Sheet.column(self, name: Str) -> Int? {
  @header.find_where(cell => cell.lower_ascii() == name)
}

// It's blank if the sheet has no such column, or the row stops short of it.
pub fn Sheet.cell(self, row: Row, name: Str) -> Text {
  row.cells.get(@column(name) else return "") else ""
}

pub fn is_unknown(cell: Str) -> Bool { cell.lower_ascii() is "" | "na" | "n/a" | "nan" }

pub fn Row.problem(self, detail: Str) -> Problem {
  Problem { message: "{@file}, line {@line}: {detail}" }
}

// Reads a month such as 1994-06, or a day in one. The oldest tide record begins in 1700, and a
// mistyped year would otherwise add centuries of missing months.
pub fn Row.read_month(self, cell: Str) -> YearMonth {
  month = YearMonth.parse(if time.Date.parse(cell) is none { cell } else { cell.first_bytes(7) })
    else fail @problem("“{cell}” isn't a month such as 1994-06.")
  if not (1700 <= month.year <= 2200) {
    fail @problem("{month.year} isn't a year from 1700 to 2200.")
  }

  month
}
