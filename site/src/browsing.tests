// Steps that the page's tests share.
import csv
import test_tabs { BrowserTab, css, open_tab }
import ./rules/fixtures { since_1970 }
import ./rules/levels_file { write_levels }
import ./rules/network { Station }

pub fn drop_file(tab: BrowserTab, name: Str, text: Str) {
  tab.add_file(name, "text/csv", text.bytes)
  tab.drop_files(css(".formats"), [name])
}

pub fn load(tab: BrowserTab, name: Str, text: Str) {
  tab.click("Load data")
  drop_file(tab, name, text)
  tab.click("Open")
}

pub fn exported(tab: BrowserTab, item: Str) -> Text {
  tab.click("Export")
  tab.click(item)
  tab.downloads().last()?.body.utf8_lossy() else ""
}

// Opens the page, and loads these stations' levels as from January 1970.
pub fn open_on(stations: List<Station>) -> BrowserTab {
  tab = open_tab("/")
  load(tab, "levels.csv", levels_file(stations))
  tab
}

pub fn levels_file(stations: List<Station>) -> Text {
  write_levels(since_1970(stations), stations.map(it => it.levels))
}

// An export as a CSV reader sees it, with its header.
pub fn exported_rows(tab: BrowserTab, item: Str) -> List<List<Text>> {
  text = exported(tab, item)
  var reader = csv.reader(text, ','), rows = List<List<Text>>()
  while reader.next() { rows.push(reader.row.map(cell => "{cell}")) }
  rows
}

// The second line of each entry in the list of steps.
pub fn entries(tab: BrowserTab) -> List<Text> { tab.texts(css(".findings small")) }

pub fn correct(
  tab: BrowserTab,
  station: Str,
  month: Str,
  amount: Str,
  reason: Str = "From the log",
) {
  tab.click("Correct by hand")
  tab.type("Station", station)
  tab.type("From month", month)
  tab.type("Millimeters to add", amount)
  tab.type("Reason", reason)
  tab.click("Add correction")
}

pub fn set_aside(
  tab: BrowserTab,
  station: Str,
  first: Str,
  last: Str,
  reason: Str = "Float stuck",
) {
  tab.click("Set months aside")
  tab.type("Station", station)
  tab.type("First month", first)
  tab.type("Last month", last)
  tab.type("Reason", reason)
  tab.click("Set aside")
}

// Dismisses the step that's chosen.
pub fn dismiss(tab: BrowserTab, reason: Str) {
  tab.click("Dismiss this step")
  tab.type("Reason", reason)
  tab.click("Dismiss")
}

// Loads a stations file that marks these as steady.
pub fn mark(tab: BrowserTab, stations: [Str]) {
  load(tab, "marks.csv", "station,steady\n{stations.map(name => "{name},yes").join("\n")}")
}
