import json
import test_tabs { css, open_tab }
import ./browsing { drop_file, entries, exported, levels_file, load, open_on }
import ./rules/fixtures { exact_gauges, gauges, january, rising, shift, silence, since_1970 }

with test_tabs

// Four stations, of which S1 is off by `millimeters` from May 1978, and has a later gap.
fn shifted_levels(millimeters: Int) -> Text {
  var stations = exact_gauges(4)
  shift(edit stations[1], 100, millimeters)
  silence(edit stations[1], 180, 190)
  levels_file(stations)
}

test "loaded levels are corrected and exported, and come back exactly after a reload" {
  tab = open_tab("/")
  load(tab, "levels.csv", shifted_levels(40))
  expect tab.texts(css(".findings small")) == ["May 1978 · +40 mm · 3 agree"]
  tab.click("Accept correction")
  expect exported(tab, "Corrected levels") == shifted_levels(0)
  expect exported(tab, "List of corrections").lines()[1] == `"S1","1978-05","-40","blame",""`
  tab.reload()
  tab.click("Remove correction")
  expect exported(tab, "Corrected levels") == shifted_levels(40)
}

test "adding notes keeps the corrections, and other levels discard them after a warning" {
  tab = open_tab("/")
  load(tab, "levels.csv", shifted_levels(40))
  tab.click("Accept correction")
  load(tab, "notes.csv", "station,month,note\nS1,1978-04,New pier")
  expect tab.is_visible("S1 is corrected") and tab.texts(css(".notes p")) == ["New pier"]
  tab.click("Load data")
  expect tab.is_visible("Opening other levels discards your 1 correction.")
  tab.click("Back to the sample")
  expect tab.is_visible("8 to review, 0 corrected")
}

test "loading the levels again warns that their benchmarks and notes will go" {
  tab = open_tab("/")
  load(tab, "levels.csv", shifted_levels(40))
  load(tab, "stations.csv", "station,benchmark\nS0,Town hall\nS2,Town hall")
  load(tab, "notes.csv", "station,month,note\nS1,1978-04,New pier")
  tab.click("Load data")
  drop_file(tab, "again.csv", shifted_levels(40))
  expect tab.texts(css(".alert.warning"))
    == ["This leaves out what you loaded before: 2 benchmarks, 1 note."]
}

test "whichever files are chosen, there's a warning just if something saved would be lost" {
  set_time_limit(300s)
  stations = "station,latitude,longitude,benchmark\nS0,57,-8,Town hall"
  notes = "station,month,note\nS1,1978-04,New pier"
  chosen = [
    each("", shifted_levels(0)),
    each("", stations, "station,benchmark\nS0,", "station,latitude,longitude\nS0,,"),
    each("", notes, "station,month,note\nS2,1969-01,Painted"),
  ]
  tab = open_tab("/")
  tab.click("Load data")
  for text in [shifted_levels(40), stations, notes] { drop_file(tab, "first.csv", text) }
  tab.click("Open")
  tab.click("Load data")
  for text in chosen.filter(text => text != "") { drop_file(tab, "next.csv", text) }
  is_warned = tab.count(css(".alert.warning")) > 0
  tab.click(if tab.is_disabled("Open") { "Cancel" } else { "Open" })
  saved = tab.stored(:local, "study") else ""
  expect is_warned == not ["latitude", "town hall", "New pier"].all(part => saved.contains(part))
}

test "three months of 0, −99 or 32767 give the same rise and export as three blank ones" {
  var stations = gauges(5), seen = List<(List<Text>, Text)>()
  for entry in [none, some(each(0, -99, 32767))] {
    stations[2].levels[january(1995)..january(1995) + 3].fill(entry)
    tab = open_on(stations)
    tab.click("Show S2")
    seen.push((tab.texts(css(".rise dd")), exported(tab, "Corrected levels")))
  }

  expect seen[1].0 == seen[0].0
  expect seen[1].1 == seen[0].1
}

test "work that was saved with a 0 opens without it, and keeps its corrections through a load" {
  var stations = exact_gauges(4)
  shift(edit stations[1], 100, 40)
  stations[1].levels[180..190].fill(0)
  var work = Work()
  work.load(since_1970(stations), since_1970(exact_gauges(2)))
  _ = work.accept(1, 100, -40)
  tab = open_tab("/")
  tab.store(:local, "study", json.encode(work))
  tab.reload()
  expect exported(tab, "Corrected levels") == shifted_levels(0)
  same_levels = levels_file(stations)
  load(tab, "again.csv", each(same_levels, "station,month,note\nS1,1978-04,New pier"))
  expect tab.texts(css(".findings small")) == ["May 1978 · corrected by −40 mm"]
}

test "work that was saved before corrections had a basis opens with them as accepted blames" {
  tab = open_tab("/")
  tab.store(
    :local,
    "study",
    `{"ledger":{"entries":[{"id":1,"station":3,"month":233,"millimeters":-67}],"next_id":2}}`,
  )
  tab.reload()
  expect entries(tab)[2] == "Jun 1994 · corrected by −67 mm"
    and tab.is_visible("7 to review, 1 corrected")
  expect exported(tab, "List of corrections").lines()[1]
    == `"Port Ansel","1994-06","-67","blame",""`
}

test "a bad file can be replaced, and canceling changes nothing" {
  tab = open_tab("/")
  tab.click("Load data")
  drop_file(tab, "bad.csv", "month,A,B\n2000-01,1,2\n2000-02,x,2")
  expect tab.is_visible("bad.csv, line 3: “x” isn't a whole number of millimeters.")
  expect tab.is_disabled("Open")
  drop_file(tab, "good.csv", shifted_levels(0))
  expect tab.is_visible("4 stations · Jan 1970 to Dec 1989 · 0 notes")
  tab.click("Cancel")
  expect tab.is_visible("Port Ansel moved")
}

test "two tabs share corrections, and one survives the other loading a smaller network" {
  set_time_limit(120s)
  (one, other) = (open_tab("/"), open_tab("/"))
  other.click(css(".findings b", text: "Holm Pier"))
  other.press_in("Last cursor", "left")
  one.click("Accept correction")
  other.click("Accept correction")
  expect one.is_visible("6 to review, 2 corrected")
  load(one, "levels.csv", shifted_levels(0))
  expect other.texts(css(".cursor")) == ["Jan 1970", "Dec 1989"]
  expect other.is_visible("No pair of neighbors shows a step.")
}

test "random use doesn't break the page" {
  set_time_limit(120s)
  open_tab("/").run_random_steps(60)
}

test "a stations file that would lose a row or a mark can't be opened until it's mended" {
  tab = open_on(rising(3, [0, 1]))
  tab.click("Load data")
  drop_file(tab, "piers.csv", "station,benchmark\nS0,Pier\nS1,Pier\nS1,Church")
  expect tab.is_visible("piers.csv, line 4: S1 already has a row.") and tab.is_disabled("Open")
  drop_file(tab, "mixed.csv", "station,steady,date,note\nS2,yes,1980-01,Leveled")
  drop_file(tab, "notes.csv", "station,month,note\nS1,1980-01,New pier\nS1,1980-02,Painted")
  expect tab.is_disabled("Open")
    and tab.is_visible(
      "mixed.csv has both a “note” and a “steady” column. Notes need a file of their own."
    )
  drop_file(tab, "piers.csv", "station,benchmark\nS0,Pier\nS1,Pier")
  expect tab.is_visible("3 stations · Jan 1970 to Dec 1999 · 2 notes")
  tab.click("Open")
  expect tab.is_visible("0 to review, 0 corrected")
}

test "a stations file with a bad position can be left out, and the levels still open" {
  tab = open_tab("/")
  tab.click("Load data")
  drop_file(tab, "levels.csv", "month,A,B\n1970-01,7000,7010\n1970-02,7001,7011")
  drop_file(tab, "stations.csv", "station,latitude,longitude\nA,91,-8")
  expect tab.is_visible("stations.csv, line 2: “91, -8” isn't a position in decimal degrees.")
  expect tab.is_disabled("Open")
  tab.click("Leave out stations.csv")
  expect tab.texts(css("dialog .alert")) == ["2 stations · Jan 1970 to Feb 1970 · 0 notes"]
  tab.click("Open")
  expect tab.texts(css(".stations tbody button")) == ["A", "B"]
}

test "a level may be ten kilometers and no more, and a file has to be UTF-8" {
  tab = open_tab("/")
  tab.click("Load data")
  top = "month,A,B\n1970-01,7000,7010\n1970-02,7001"
  drop_file(tab, "levels.csv", "{top},10000001")
  expect tab.is_visible("levels.csv, line 3: 10000001 mm is more than ten kilometers.")
  expect tab.is_disabled("Open")
  drop_file(tab, "levels.csv", "{top},10000000")
  expect tab.is_visible("2 stations · Jan 1970 to Feb 1970 · 0 notes")
  expect not tab.is_disabled("Open")
  tab.add_file("levels.csv", "text/csv", [0xFF, 0xFE, 0x6D, 0x00])
  tab.drop_files(css(".formats"), ["levels.csv"])
  expect tab.is_visible("levels.csv isn't UTF-8 text.") and tab.is_disabled("Open")
}
