// Steps that the page's tests share.
import test_tabs { BrowserTab, css, open_tab }
import ./rules/fixtures { since_1970 }
import ./rules/levels_file { write_levels }
import ./rules/network { Station }

pub fn drop_file(tab: BrowserTab, name: Str, text: Str) {
  tab.add_file(name, "text/csv", text.bytes)
  tab.drop_files(css(".formats"), [name])
}

pub fn load(tab: BrowserTab, name: Str, text: Str) {
  tab.click("Load data")
  drop_file(tab, name, text)
  tab.click("Open")
}

pub fn exported(tab: BrowserTab, item: Str) -> Text {
  tab.click("Export")
  tab.click(item)
  tab.downloads().last()?.body.utf8_lossy() else ""
}

// Opens the page, and loads these stations' levels as from January 1970.
pub fn open_on(stations: List<Station>) -> BrowserTab {
  tab = open_tab("/")
  load(tab, "levels.csv", write_levels(since_1970(stations), stations.map(it => it.levels)))
  tab
}
