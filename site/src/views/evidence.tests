import test_tabs { BrowserTab, css, open_tab }
import ../browsing { exported_rows, load, open_on }
import ../rules/fixtures { gauges, january, rebuilt, shift, silence }

with test_tabs

fn lines(tab: BrowserTab) -> List<Text?> {
  labels = ["Levels at Port Ansel"].map(label => "{label}") + tab.texts(css(".pair figcaption b"))
  labels.map(label => tab.attribute(css("svg[aria-label='{label}'] .line"), "d"))
}

test "the page opens on the largest step, with its witnesses and notes" {
  tab = open_tab("/")
  expect tab.is_visible("Port Ansel moved")
  expect tab.texts(css(".verdict")) == [
    "Its readings jumped by 67 mm between Sep 1993 and Jun 1994. 7 independent neighbors agree.",
  ]
  expect tab.texts(css(".witnesses li")) == [
    "Gannet Head Agrees +67 mm",
    "Saltness Agrees +67 mm",
    "Kelda Bay Agrees +67 mm",
    "Tarn Ferry Agrees +69 mm",
    "Marrow Dock Agrees +69 mm",
    "Eider Quay Agrees +70 mm",
    "Holm Pier Agrees +67 mm",
    "Marrow Bar Agrees, but isn't independent +69 mm",
  ]
  expect tab.texts(css(".step.chosen"))
    == ["+67 mm", "+67 mm", "+67 mm", "+69 mm", "+69 mm", "+69 mm", "+70 mm", "+67 mm"]
  expect tab.texts(css(".notes small"))
    == ["Port Ansel · Sep 1993", "Port Ansel · Jun 1994", "Kelda Bay · Feb 1994"]
  expect tab.texts(css(".findings small"))[..3]
    == ["Sep 1978 · +44 mm · 4 agree", "Nov 1987 · −33 mm · 8 agree", "Jun 1994 · +67 mm · 7 agree"]
}

test "accepting redraws every pair, and removing puts each back exactly" {
  tab = open_tab("/")
  original = lines(tab)
  tab.click("Accept correction")
  expect tab.texts(css(".tally")) == ["7 to review, 1 corrected"]
  expect tab.is_visible("Jun 1994 · corrected by −67 mm") and tab.count(css(".step.chosen")) == 0
  for at, line in lines(tab) { expect line != original[at] }
  expect tab.attribute(css(".record .original"), "d") == original[0]
  tab.click("Remove correction")
  expect lines(tab) == original and tab.is_visible("Port Ansel moved")
}

test "a correction has to be whole millimeters" {
  tab = open_tab("/")
  for entry in ["-62.5", "", "0", "lots"] {
    tab.type("Correction in millimeters", entry)
    tab.press("enter")
    expect tab.is_disabled("Accept correction") and tab.is_visible("8 to review, 0 corrected")
  }
}

test "a correction that's too small leaves the rest of the step to review" {
  tab = open_tab("/")
  tab.type("Correction in millimeters", "-20")
  tab.double_click("Accept correction")
  expect tab.texts(css(".findings small"))[2..4]
    == ["Jun 1994 · corrected by −20 mm", "Jun 1994 · +47 mm · 7 agree"]
}

test "an amount that's typed for one step isn't offered for the next" {
  tab = open_tab("/")
  tab.type("Correction in millimeters", "-5")
  tab.click(css(".findings b", text: "Holm Pier"))
  expect tab.value("Correction in millimeters") == "33"
}

test "a step with one witness blames nobody, and has no correction to accept" {
  var stations = gauges(3)
  shift(edit stations[0], january(1980), 45)
  silence(edit stations[2], 0, january(1985))
  tab = open_on(stations)
  tab.click(css(".findings .unresolved"))
  expect tab.is_visible("S0 or S1?") and not tab.is_visible("Accept correction")
  expect tab.texts(css(".witnesses li")).has("S2 Too many months missing")
}

test "every witness's pair is drawn, however far away it is" {
  tab = open_tab("/")
  tab.click(css(".findings b", text: "Gannet Head"))
  witnesses = tab.texts(css(".witnesses .counts span")).map(name => "{name.trim()}")
  expect witnesses == ["Saltness", "Marrow Dock", "Holm Pier", "Brannock"]
  for name in witnesses {
    expect tab.texts(css(".pair figcaption b")).has("Gannet Head − {name}")
  }
}

test "a station on the same benchmark isn't a witness either way" {
  tab = open_tab("/")
  tab.click(css(".findings b", text: "Marrow Dock"))
  expect tab.texts(css(".witnesses li")).has("Marrow Bar Isn't independent")
}

test "a change across a long outage is a warning, with nothing to review or accept" {
  tab = open_on(rebuilt(1985, 200))
  expect tab.texts(css(".findings b")) == ["S2"]
  expect tab.texts(css(".findings small")) == ["Jan 1985 · +201 mm · across a gap"]
  expect tab.is_visible("0 to review, 0 corrected") and not tab.is_visible("Accept correction")
  expect open_on(rebuilt(1985, 0)).is_visible("No pair of neighbors shows a step.")
}

test "a warning says when a gauge came back lower, and that nothing was logged" {
  tab = open_on(rebuilt(1985, -200))
  expect tab.texts(css(".findings small")) == ["Jan 1985 · −199 mm · across a gap"]
  expect tab.texts(css(".verdict"))[0]
    .starts_with("It went out in Jan 1980, and came back 199 mm lower in Jan 1985.")
  expect tab.is_visible("Nothing was logged here or at a neighbor.")
}

test "a change across three years is a blame, and one more missing month makes it a warning" {
  var stations = rebuilt(1983, 200)
  expect open_on(stations).texts(css(".findings small")) == ["Jan 1983 · +200 mm · 4 agree"]
  stations[2].levels[january(1979) + 5] = none
  expect open_on(stations).texts(css(".findings small")) == ["Jan 1983 · +201 mm · across a gap"]
}

test "a warning shows its pairs, each neighbor's size, and the notes within a year of the gap" {
  var stations = rebuilt(1985, 200)
  shift(edit stations[3], january(1982), 170)
  silence(edit stations[4], 0, january(1983))
  tab = open_on(stations)
  notes = ["1978-12", "1979-01", "1982-06", "1986-01", "1986-02"].map(month => "S2,{month},Work")
  load(tab, "notes.csv", "station,month,note\n{notes.join("\n")}")
  tab.click(css(".findings .warned"))
  expect tab.texts(css(".verdict"))[0]
    .starts_with("It went out in Jan 1980, and came back 200 mm higher in Jan 1985.")
  expect tab.texts(css(".witnesses li")) == [
    "S0 Agrees +203 mm",
    "S1 Agrees +198 mm",
    "S3 Doesn't agree +31 mm",
    "S4 Too many months missing",
  ]
  expect tab.texts(css(".pair figcaption b")) == ["S2 − S0", "S2 − S1", "S2 − S3", "S2 − S4"]
  expect tab.texts(css(".step.chosen")) == ["+203 mm", "+198 mm", "+31 mm"]
  expect tab.texts(css(".notes small")) == ["S2 · Jan 1979", "S2 · Jun 1982", "S2 · Jan 1986"]
}

test "a witness that was out at the time counts, and says between which months it saw the step" {
  var stations = gauges(5)
  shift(edit stations[2], january(1980), 60)
  silence(edit stations[3], january(1979) + 9, january(1982) + 3)
  tab = open_on(stations)
  expect tab.texts(css(".findings small")) == ["Jan 1980 · +59 mm · 4 agree"]
  expect tab.texts(css(".witnesses li:has(.between)"))
    == ["S3 Agrees +61 mm Saw the step between Sep 1979 and Apr 1982"]
}

test "a rebuilt gauge is blamed across its outage, with its note, and corrected from its return" {
  var stations = rebuilt(1982, 100)
  shift(edit stations[3], january(1980) - 1, -100)
  shift(edit stations[3], january(1980), 100)
  tab = open_on(stations)
  load(tab, "notes.csv", "station,month,note\nS2,1982-01,Gauge remounted on the new pier")
  expect tab.texts(css(".findings b")) == ["S2"]
  expect tab.texts(css(".verdict")) == [
    "Its readings jumped by 101 mm between Jan 1980 and Jan 1982. 4 independent neighbors agree.",
  ]
  expect tab.texts(css(".notes p")) == ["Gauge remounted on the new pier"]
  loaded = exported_rows(tab, "Corrected levels")
  tab.click("Accept correction")
  corrected = exported_rows(tab, "Corrected levels")

  // The first row is the header.
  back = 1 + january(1982)
  expect corrected[..back] == loaded[..back]
  expect corrected[back][3].to_int() == stations[2].levels[january(1982)].map(it => it - 101)
  expect tab.is_visible("0 to review, 1 corrected")
}

test "a correction can be reached below a long list of neighbors" {
  set_time_limit(120s)
  var stations = gauges(36, years: 10)
  shift(edit stations[0], 60, 80)
  tab = open_on(stations)
  twins = List.filled_by(30, at => "S{at},Town hall")
  load(tab, "stations.csv", "station,benchmark\n{twins.join("\n")}")
  tab.resize(1440, 900)
  expect tab.count(css(".witnesses li")) > 30 and tab.bounding_box(css(".evidence")).height < 900.0
  tab.click("Accept correction")
  expect tab.is_visible("0 to review, 1 corrected")
}
