// Steady marks, as the analyst meets them.
import json
import test_tabs { BrowserTab, css, open_tab }
import ./browsing {
  dismiss, drop_file, entries, exported, levels_file, load, mark, open_on, set_aside,
}
import ./rules/fixtures { gauges, since_1970 }

with test_tabs

// The cells of the table of stations that have the word.
fn marked(tab: BrowserTab) -> List<Text> {
  tab.texts(css(".stations tbody td, .stations tbody th")).filter(cell => cell.contains("steady"))
}

test "marks outlast a bad file and other details, and the levels alone warn that they'll go" {
  tab = open_on(gauges(5))
  mark(tab, ["S1"])
  tab.click("Load data")
  expect tab.texts(css(".formats pre"))[1].contains("benchmark,steady")
  drop_file(tab, "unsure.csv", "station,steady\nS1,maybe")
  expect tab.is_visible("unsure.csv, line 2: “steady” takes yes or no, and not “maybe”.")
  expect tab.is_disabled("Open")
  tab.click("Cancel")
  load(tab, "benchmarks.csv", "station,benchmark\nS1,Town hall")
  expect marked(tab) == ["S1 steady"]
  mark(tab, ["S3"])
  tab.reload()
  expect marked(tab) == ["S1 steady", "S3 steady"]
  tab.click("Load data")
  drop_file(tab, "levels.csv", levels_file(gauges(5)))
  expect tab.texts(css(".alert.warning"))
    == ["This leaves out what you loaded before: 1 benchmark, 2 steady marks."]
  tab.click("Open")
  expect marked(tab) == []
}

// The entries, the rises and the exported levels.
fn answers(tab: BrowserTab) -> (List<Text>, List<Text>, Text) {
  rises = tab.texts(css(".stations tbody td, .stations tbody th")).filter(it => it.ends_with("mm"))
  (tab.texts(css(".findings b")) + entries(tab), rises, exported(tab, "Corrected levels"))
}

test "marking Tarn Ferry shows the word, and changes nothing else in the sample" {
  tab = open_tab("/")
  tab.click(css(".findings b", text: "Saltness"))
  tab.click("Accept correction")
  before = answers(tab)
  mark(tab, ["Tarn Ferry"])
  expect tab.is_visible("7 to review, 1 corrected") and answers(tab) == before
  expect marked(tab) == ["Tarn Ferry steady"] and tab.is_visible("Port Ansel moved")
  expect tab.texts(css(".witnesses li")).filter(row => row.contains("steady"))
    == ["Tarn Ferry steady Agrees +69 mm"]
}

test "work that was saved before there were marks opens with none" {
  tab = open_tab("/")
  stations =
    `[{"name":"A","levels":[7000,7001],"benchmark":"hall"},{"name":"B","levels":[7002,null]}]`
  network = "\{\"start\":\"2000-01\",\"months\":2,\"stations\":{stations},\"notes\":[]}"
  tab.store(:local, "study", "\{\"loaded\":{network},\"ledger\":\{\"entries\":[],\"next_id\":1}}")
  tab.reload()
  expect tab.is_visible("Show B") and marked(tab) == []
}
