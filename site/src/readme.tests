// README.md's examples, as they're shown there.
import test_tabs { css, open_tab }
import ./browsing { drop_file, entries, exported, exported_rows }

with test_tabs

test "Port Ansel's step is chosen, accepted, compared and exported with README.md's numbers" {
  set_time_limit(120s)
  tab = open_tab("/")
  expect tab.is_visible("8 to review, 0 corrected")
  tab.click(css(".findings small", text: "Jun 1994 · +67 mm · 7 agree"))
  expect tab.is_visible("Port Ansel moved") and tab.count(css(".step.chosen")) == 8
  expect tab.is_visible("Gauge remounted on the new pier. The old benchmark was lost.")
  expect tab.value("Correction in millimeters") == "-67"
  loaded = exported_rows(tab, "Corrected levels").first_where(row => row[0] == "1994-06")
  tab.click("Accept correction")
  expect tab.is_visible("7 to review, 1 corrected") and tab.count(css(".step.chosen")) == 0
  expect tab.texts(css(".rise dd")) == ["+44.2 mm", "+24.9 mm"]

  for _ in 0..10 { tab.press_in("First cursor", "pageup") }
  for _ in 0..20 { tab.press_in("Last cursor", "pagedown") }
  expect tab.texts(css(".cursor")) == ["Jan 1985", "Dec 2004"]
  expect tab.texts(css(".rise dd")) == ["+71.1 mm", "+21.5 mm"]

  corrected = exported_rows(tab, "Corrected levels").first_where(row => row[0] == "1994-06")
  expect loaded.map(row => row[4]) == "6914" and corrected.map(row => row[4]) == "6847"
  expect exported(tab, "List of corrections").lines()
    == ["station,from,millimeters_added,basis,reason", `"Port Ansel","1994-06","-67","blame",""`]
}

const levels = """
  month,Ansel,Kelda,Tarn
  1994-05,,7012,6954
  1994-06,6981,7020,6949
  1994-07,7003,7046,6978
  """

const stations = """
  station,latitude,longitude,benchmark,steady
  Ansel,57.74,-8.12,Town hall,no
  Kelda,57.64,-8.62,,yes
  Tarn,57.55,-7.78,Town hall,
  """

const notes = """
  station,month,note
  Ansel,1994-06,"Pier rebuilt, gauge remounted"
  """

test "README.md's three files load together" {
  tab = open_tab("/")
  tab.click("Load data")
  drop_file(tab, "levels.csv", levels)
  drop_file(tab, "stations.csv", stations)
  drop_file(tab, "notes.csv", notes)
  expect tab.is_visible("3 stations · May 1994 to Jul 1994 · 1 note")
  tab.click("Open")
  expect tab.is_visible("Kelda steady") and entries(tab) == []
  expect tab.attribute(css(".pin"), "aria-label") == "Jun 1994: Pier rebuilt, gauge remounted"
}
