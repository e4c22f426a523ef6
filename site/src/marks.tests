// Steady marks, as the analyst meets them.
import test_tabs { BrowserTab, css, open_tab }
import ./browsing {
  dismiss, drop_file, entries, exported, levels_file, load, mark, open_on, set_aside,
}
import ./rules/fixtures { gauges, january, rebuilt, rising, shift, silence }

with test_tabs

// The cells of the table of stations that have the word.
fn marked(tab: BrowserTab) -> List<Text> {
  tab.texts(css(".stations tbody td, .stations tbody th")).filter(cell => cell.contains("steady"))
}

test "marks outlast a bad file and other details, and the levels alone warn that they'll go" {
  tab = open_on(gauges(5))
  mark(tab, ["S1"])
  tab.click("Load data")
  expect tab.texts(css(".formats pre"))[1].contains("benchmark,steady")
  drop_file(tab, "unsure.csv", "station,steady\nS1,maybe")
  expect tab.is_visible("unsure.csv, line 2: “steady” takes yes or no, and not “maybe”.")
  expect tab.is_disabled("Open")
  tab.click("Cancel")
  load(tab, "benchmarks.csv", "station,benchmark\nS1,Town hall")
  expect marked(tab) == ["S1 steady"]
  mark(tab, ["S3"])
  tab.reload()
  expect marked(tab) == ["S1 steady", "S3 steady"]
  tab.click("Load data")
  drop_file(tab, "levels.csv", levels_file(gauges(5)))
  expect tab.texts(css(".alert.warning"))
    == ["This leaves out what you loaded before: 1 benchmark, 2 steady marks."]
  tab.click("Open")
  expect marked(tab) == []
}

// The entries, the rises and the exported levels.
fn answers(tab: BrowserTab) -> (List<Text>, List<Text>, Text) {
  rises = tab.texts(css(".stations tbody td, .stations tbody th")).filter(it => it.ends_with("mm"))
  (tab.texts(css(".findings b")) + entries(tab), rises, exported(tab, "Corrected levels"))
}

test "marking Tarn Ferry shows the word, and changes nothing else in the sample" {
  set_time_limit(120s)
  tab = open_tab("/")
  tab.click(css(".findings b", text: "Saltness"))
  tab.click("Accept correction")
  before = answers(tab)
  mark(tab, ["Tarn Ferry"])
  expect tab.is_visible("7 to review, 1 corrected") and answers(tab) == before
  expect marked(tab) == ["Tarn Ferry steady"] and tab.is_visible("Port Ansel moved")
  expect tab.texts(css(".witnesses li")).filter(row => row.contains("steady"))
    == ["Tarn Ferry steady Agrees +69 mm"]
  expect tab.count(css(".marks")) == 0
}

test "work that was saved before there were marks opens with none" {
  tab = open_tab("/")
  stations =
    `[{"name":"A","levels":[7000,7001],"benchmark":"hall"},{"name":"B","levels":[7002,null]}]`
  network = "\{\"start\":\"2000-01\",\"months\":2,\"stations\":{stations},\"notes\":[]}"
  tab.store(:local, "study", "\{\"loaded\":{network},\"ledger\":\{\"entries\":[],\"next_id\":1}}")
  tab.reload()
  expect tab.is_visible("Show B") and marked(tab) == []
}

// Each entry, without its size, once that's found to be within 10 mm of `size` in January 1980.
fn entries_of_size(tab: BrowserTab, size: Int) -> List<Text> {
  (titles, details) = (tab.texts(css(".findings b")), entries(tab))
  List.filled_by(titles.size, at => {
    parts = details[at].split_text(" · ").list()
    found = parts[1].replace("−", "-").replace(" mm", "").to_int() else panic("it has a size")
    expect parts[0] == "Jan 1980" and (found - size).abs() <= 10
    "{titles[at]}: {parts[2]}"
  })
}

// What an entry's evidence says of the marks that decided it.
fn decided(tab: BrowserTab, title: Str) -> List<Text> {
  tab.click(css(".findings b", text: title))
  tab.texts(css(".marks"))
}

fn because(marks: Str) -> List<Text> {
  ["{marks}, which decides this. The neighbors' vote alone wouldn't give this blame."]
}

test "a mark breaks a tie between two camps, and its blames are accepted as usual" {
  tab = open_on(rising(4, [0, 1]))
  expect entries_of_size(tab, 50)
    == ["S0 or S2", "S0 or S3", "S1 or S2", "S1 or S3"].map(pair => "{pair}: unresolved")
  load(tab, "stations.csv", "station,steady\nS3,yes")
  expect entries_of_size(tab, 50) == ["S0: 2 agree", "S1: 2 agree"]
  for station in ["S0", "S1"] { expect decided(tab, station) == because("S3 is steady") }
  for station in ["S0", "S1"] {
    tab.click(css(".findings b", text: station))
    tab.click("Accept correction")
  }

  expect entries(tab).size == 2 and entries(tab).all(it => it.contains("corrected by"))
  expect tab.is_visible("0 to review, 2 corrected")
}

test "a mark overturns the majority, through a reload, until it's taken off" {
  tab = open_on(rising(5, [0, 1, 2]))
  expect entries_of_size(tab, -50) == ["S3: 3 agree", "S4: 3 agree"]
  load(tab, "stations.csv", "station,steady\nS4,YES")
  expect entries_of_size(tab, 50) == ["S0: 2 agree", "S1: 2 agree", "S2: 2 agree"]
  tab.reload()
  expect entries_of_size(tab, 50) == ["S0: 2 agree", "S1: 2 agree", "S2: 2 agree"]
  load(tab, "stations.csv", "station,steady\nS4,no")
  expect entries_of_size(tab, -50) == ["S3: 3 agree", "S4: 3 agree"]
}

test "a mark at the end of a coast pins the three stations that rose" {
  tab = open_on(rising(12, [1, 2, 3]))
  mark(tab, ["S0"])
  expect entries_of_size(tab, 50) == ["S1: 2 agree", "S2: 2 agree", "S3: 3 agree"]
}

test "where every other station is steady, each blame names just its own steady neighbors" {
  tab = open_on(rising(7, [0, 2, 4, 6]))
  mark(tab, ["S1", "S3", "S5"])
  expect entries_of_size(tab, 50) == ["S0: 2 agree", "S2: 3 agree", "S4: 3 agree", "S6: 2 agree"]
  expect decided(tab, "S2") == because("S1, S3 and S5 are steady")
  expect decided(tab, "S0") == because("S1 and S3 are steady")
}

test "steps between steady stations stay unresolved" {
  tab = open_on(rising(5, [2]))
  mark(tab, ["S0", "S1", "S2", "S3", "S4"])
  expect entries_of_size(tab, 50)
    == ["S0 or S2", "S1 or S2", "S2 or S3", "S2 or S4"].map(pair => "{pair}: unresolved")
  expect tab.texts(css(".verdict"))[0]
    .ends_with("Steady marks rule out both, so neither is blamed.")
}

test "steady neighbors that disagree leave it to the vote" {
  tab = open_on(rising(5, [0, 1]))
  mark(tab, ["S1", "S4"])
  expect entries_of_size(tab, 50)
    == ["S0: 3 agree", "S1 or S2: unresolved", "S1 or S3: unresolved", "S1 or S4: unresolved"]
  expect decided(tab, "S0") == []
  tab.click(css(".findings b", text: "S1 or S2"))
  expect tab.texts(css(".verdict"))[0].ends_with(
    "A steady mark rules out S1, but too few independent neighbors agree that S2 moved, "
      + "so neither is blamed."
  )
}

test "a steady station keeps its warning, which fills in a correction by hand" {
  tab = open_on(rebuilt(1985, 200))
  mark(tab, ["S2"])
  expect entries(tab) == ["Jan 1985 · +201 mm · across a gap"]
  tab.click("Correct S2 by hand")
  expect ["From month", "Millimeters to add"].map(field => tab.value(field)) == ["1985-01", "-201"]
  tab.type("Reason", "New pier")
  tab.click("Add correction")
  expect entries(tab) == ["Jan 1985 · corrected by −201 mm · by hand"]
}

test "a blame that marks decided names them all, dismissed or not, and marking keeps decisions" {
  tab = open_on(rising(5, [0, 1, 2]))
  set_aside(tab, "S4", "1995-01", "1995-06")
  mark(tab, ["S3", "S4"])
  expect decided(tab, "S0") == because("S3 and S4 are steady")
  dismiss(tab, "Checking the log")
  expect tab.texts(css(".marks")) == because("S3 and S4 are steady")
  load(tab, "stations.csv", "station,steady\nS3,no")
  expect tab.is_visible("2 to review, 0 corrected") and entries(tab).size == 4
  expect entries(tab)[0].ends_with("dismissed") and entries(tab)[3].ends_with("set aside")
}

test "a steady neighbor that missed a temporary shift says so, and both blames stand" {
  var stations = gauges(5)
  shift(edit stations[2], january(1980), 80)
  shift(edit stations[2], january(1982), -80)
  silence(edit stations[3], january(1980), january(1982))
  tab = open_on(stations)
  mark(tab, ["S3"])
  expect entries(tab) == ["Jan 1980 · +78 mm · 3 agree", "Jan 1982 · −77 mm · 3 agree"]
  for row in ["first", "last"] {
    tab.click(css(".findings li:{row}-child button"))
    expect tab.texts(css(".witnesses li"))[3] == "S3 steady Too many months missing"
  }
}

test "a blame takes its size from a steady neighbor, and names it" {
  var stations = gauges(5)
  for at, millimeters in [0, 100, 40, 40, 40] {
    shift(edit stations[at], january(1980), millimeters)
  }

  tab = open_on(stations)
  mark(tab, ["S0"])
  expect tab.texts(css(".findings b")) == ["S0 or S2", "S0 or S3", "S0 or S4", "S1"]
  expect entries(tab)[3] == "Jan 1980 · +101 mm · 4 agree"
  expect tab.texts(css(".witnesses li"))[0] == "S0 steady Agrees +101 mm"
  expect tab.texts(css(".marks")) == because("S0 is steady")
  tab.click("Accept correction")
  expect entries(tab)[1..].map(it => it.ends_with("mm · 2 agree")) == [true, true, true]
}
