import test_tabs { BrowserTab, css, open_tab, role }
import ../browsing {
  correct, dismiss, entries, exported, exported_rows, levels_file, load, open_on, set_aside,
}
import ../rules/fixtures { gauges, january, rebuild, rebuilt, shift, silence }
import ../rules/network { Station }

with test_tabs

// The station's place, the month and the amount that are in the form.
fn filled_in(tab: BrowserTab) -> List<Text> {
  ["Station", "From month", "Millimeters to add"].map(field => tab.value(field))
}

test "a warning fills in a correction by hand, and comes back when that's removed" {
  tab = open_on(rebuilt(1985, 200))
  tab.click("Correct S2 by hand")
  expect filled_in(tab) == ["2", "1985-01", "-201"]
  tab.type("Reason", "   ")
  tab.click("Add correction")
  expect tab.texts(role(:alert)) == ["Give a reason."]
  expect entries(tab) == ["Jan 1985 · +201 mm · across a gap"]

  reason = `Pier rebuilt, see "log 7"`
  tab.type("Millimeters to add", "−200")
  tab.type("Reason", reason)
  tab.click("Add correction")
  expect entries(tab) == ["Jan 1985 · corrected by −200 mm · by hand"]
  expect tab.is_visible("0 to review, 1 corrected") and tab.texts(css(".reason")) == [reason]
  expect tab.is_visible("S2 is corrected by hand") and tab.count(css(".witnesses")) == 0
  expect exported(tab, "Corrected levels") == levels_file(rebuilt(1985, 0))
  expect exported_rows(tab, "List of corrections") == [
    ["station", "from", "millimeters_added", "basis", "reason"],
    ["S2", "1985-01", "-200", "hand", reason],
  ]
  tab.click("Remove correction")
  expect entries(tab) == ["Jan 1985 · +201 mm · across a gap"]
}

test "an unresolved step fills in either station, with the sign that suits it" {
  var stations = gauges(2)
  shift(edit stations[1], january(1980), 50)
  tab = open_on(stations)
  (station, amount, added) = each(("1", "-51", "−51"), ("0", "51", "+51"))
  tab.click("Correct S{station} by hand")
  expect filled_in(tab) == [station, "1980-01", amount]
  tab.type("Reason", "From the log")
  tab.press("enter")
  expect entries(tab) == ["Jan 1980 · corrected by {added} mm · by hand"]
  expect tab.texts(css(".findings b")) == ["S{station}"] and tab.is_focused(css(".evidence"))
  tab.click("Remove correction")
  expect tab.is_visible("S0 or S1?")
}

test "a correction that breaks a rule is refused, and changes nothing" {
  set_time_limit(120s)
  tab = open_on(gauges(5))
  saved = tab.stored(:local, "study")
  for (month, amount, why) in [
    ("1980-01", "0", "Enter a whole number of millimeters, other than 0."),
    ("1980-01", "1.5", "Enter a whole number of millimeters, other than 0."),
    ("1970-01", "60", "The station needs a reading before that month."),
    ("1969-12", "60", "The station needs a reading before that month."),
    ("2000-01", "60", "The station needs a reading in or after that month."),
    ("1980-13", "60", "Enter a month such as 1994-06."),
  ] {
    correct(tab, "S2", month, amount)
    expect tab.texts(role(:alert)) == [why] and tab.stored(:local, "study") == saved
    tab.click("Cancel")
  }
}

test "a mistaken correction gets its station blamed, and each can be chosen" {
  tab = open_on(gauges(5))
  correct(tab, "S2", "1980-01", "+60")
  expect entries(tab) == ["Jan 1980 · corrected by +60 mm · by hand", "Jan 1980 · +59 mm · 4 agree"]
  expect tab.is_visible("1 to review, 1 corrected")
  tab.click(css(".findings .blamed"))
  expect tab.is_visible("S2 moved")
  tab.click(css(".findings .corrected"))
  expect tab.is_visible("S2 is corrected by hand")
}

test "a form closes if another tab loads other levels" {
  (one, other) = (open_tab("/"), open_tab("/"))
  other.click("Correct by hand")
  expect other.is_visible("Add correction")
  load(one, "levels.csv", levels_file(gauges(2)))
  expect not other.is_visible("Add correction") and other.is_visible("0 to review, 0 corrected")
}

fn edit_field(tab: BrowserTab, field: Str, text: Str) {
  tab.click("Edit correction")
  tab.type(field, text)
  tab.click("Save correction")
}

// Saltness's exported levels for September and October 2016.
fn autumn_levels(tab: BrowserTab) -> List<Text> {
  exported_rows(tab, "Corrected levels")
    .filter(row => row[0] is "2016-09" | "2016-10")
    .map(row => row[2])
}

test "an accepted blame's amount can be edited, and another month makes it by hand for good" {
  set_time_limit(120s)
  tab = open_tab("/")
  tab.click(css(".findings b", text: "Saltness"))
  tab.click("Accept correction")
  expect autumn_levels(tab) == ["7238", "7225"]
  edit_field(tab, "Millimeters to add", "+27")
  expect exported_rows(tab, "List of corrections")[1..]
    == [["Saltness", "2016-09", "27", "blame", ""]]

  edit_field(tab, "From month", "2016-10")
  expect tab.texts(role(:alert))
    == ["Give a reason, since another month makes this a correction by hand."]
  tab.type("Reason", "The log's date")
  tab.click("Save correction")
  expect autumn_levels(tab) == ["7208", "7222"] and tab.is_visible("7 to review, 1 corrected")
  expect exported_rows(tab, "List of corrections")[1..]
    == [["Saltness", "2016-10", "27", "hand", "The log's date"]]

  edit_field(tab, "From month", "2016-09")
  expect entries(tab).last() == "Sep 2016 · corrected by +27 mm · by hand"
  edit_field(tab, "Reason", " ")
  expect tab.texts(role(:alert)) == ["Give a reason."]
  tab.click("Cancel")
  tab.click("Remove correction")
  expect autumn_levels(tab) == ["7208", "7195"]
}

test "an edit has the same checks, and doesn't bring back a correction that another tab removed" {
  (one, other) = (open_tab("/"), open_tab("/"))
  one.click("Accept correction")
  edit_field(one, "From month", "1979-01")
  expect one.texts(role(:alert)) == ["The station needs a reading before that month."]
  other.click(css(".findings .corrected"))
  other.click("Remove correction")
  one.type("From month", "1994-06")
  one.click("Save correction")
  expect one.texts(role(:alert)) == ["Another tab has changed this, and it's no longer listed."]
  expect other.is_visible("8 to review, 0 corrected")
}

// Five stations, of which S2 reads 300 mm too high from March to December 1995.
fn bad_spell() -> List<Station> {
  var stations = gauges(5)
  shift(edit stations[2], january(1995) + 2, 300)
  shift(edit stations[2], january(1996), -300)
  stations
}

// The same, with S2 blank from one month of 1995 up to another, counting January as 0.
fn blank_spell(from: Int, to: Int) -> List<Station> {
  var stations = bad_spell()
  silence(edit stations[2], january(1995) + from, january(1995) + to)
  stations
}

// Everything that's drawn in the pairs' strips.
fn pair_drawings(tab: BrowserTab) -> List<Text?> {
  tab.texts(css(".pair figcaption b")).flat_map(title => {
    svg = "svg[aria-label='{title}']"
    [tab.attribute(css(svg), "viewBox"), tab.attribute(css("{svg} .line"), "d")]
  })
}

test "months that are set aside are as if blank, but for the rise before and the gray line" {
  set_time_limit(120s)
  tab = open_on(blank_spell(2, 12))
  tab.click("Show S2")
  (rise_if_blank, pairs_if_blank) = (tab.texts(css(".rise dd"))[1], pair_drawings(tab))
  load(tab, "levels.csv", levels_file(bad_spell()))
  tab.click("Show S2")
  expect entries(tab) == [] and tab.texts(css(".rise dd")) == ["+34.5 mm", "+34.5 mm"]
  loaded_line = tab.attribute(css(".record .line"), "d")

  set_aside(tab, "S2", "1995-03", "1995-12")
  expect entries(tab) == ["Mar 1995 to Dec 1995 · set aside"]
  expect tab.texts(css(".reason")) == ["Float stuck"] and tab.is_visible("0 to review, 0 corrected")
  expect tab.texts(css(".rise dd")) == ["+34.5 mm", "+22.6 mm"] and rise_if_blank == "+22.6 mm"
  expect tab.texts(css(".rise p")) == ["Jan 1970 to Dec 1999 · 350 readings · 10 set aside"]
  expect tab.attribute(css(".record .original"), "d") == loaded_line
  expect pair_drawings(tab) == pairs_if_blank and tab.count(css(".pair .original")) == 0
  expect exported(tab, "Corrected levels") == levels_file(blank_spell(2, 12))
}

test "a month is out while any span covers it" {
  set_time_limit(120s)
  tab = open_on(bad_spell())
  set_aside(tab, "S2", "1995-03", "1995-12")
  set_aside(tab, "S2", "1995-10", "1996-02", reason: "Under repair")
  expect exported(tab, "Corrected levels") == levels_file(blank_spell(2, 14))
  tab.click(css(".findings small", text: "Mar 1995 to Dec 1995 · set aside"))
  tab.press_in("Remove span", "enter")
  tab.press("enter")
  expect exported(tab, "Corrected levels") == levels_file(blank_spell(9, 14))
  expect exported_rows(tab, "Other decisions") == [
    ["decision", "station", "other_station", "from", "to", "reason"],
    ["set aside", "S2", "", "1995-10", "1996-02", "Under repair"],
  ]
}

test "a span that breaks a rule is refused, and changes nothing" {
  set_time_limit(120s)
  tab = open_on(blank_spell(2, 12))
  saved = tab.stored(:local, "study")
  for (first, last, reason, why) in [
    ("1990-02", "1990-01", "Bad", "The last month can't be before the first."),
    ("1969-12", "1970-05", "Bad", "The months have to lie within the network's dates."),
    ("1999-05", "2000-01", "Bad", "The months have to lie within the network's dates."),
    ("1995-03", "1995-12", "Bad", "The station has no reading in those months."),
    ("1995-03", "1996-01", " ", "Give a reason."),
  ] {
    set_aside(tab, "S2", first, last, reason: reason)
    expect tab.texts(role(:alert)) == [why] and tab.stored(:local, "study") == saved
    tab.click("Cancel")
  }
}

test "a station's whole record can be set aside, and still be corrected" {
  tab = open_on(gauges(2))
  set_aside(tab, "S1", "1970-01", "1999-12")
  expect tab.texts(css(".rise dd"))[1] == "–" and tab.count(css(".pair")) == 0
  correct(tab, "S1", "1999-12", "5")
  expect tab.is_visible("0 to review, 1 corrected")
}

test "dismissing a blame changes nothing else, and outlasts another correction and a reload" {
  set_time_limit(120s)
  tab = open_tab("/")
  var listed = entries(tab)
  (rises, levels) = (tab.texts(css(".stations td")), exported(tab, "Corrected levels"))
  tab.click(css(".findings b", text: "Holm Pier"))
  dismiss(tab, " ")
  expect tab.texts(role(:alert)) == ["Give a reason."] and entries(tab) == listed
  tab.type("Reason", "Leveled after all")
  tab.click("Dismiss")
  listed[1] = "Nov 1987 · −33 mm · 8 agree · dismissed"
  expect entries(tab) == listed and tab.is_visible("7 to review, 0 corrected")
  expect tab.texts(css(".stations td")) == rises and exported(tab, "Corrected levels") == levels
  expect not tab.is_visible("Accept correction")

  tab.click(css(".findings b", text: "Port Ansel"))
  tab.click("Accept correction")
  tab.reload()
  tab.click(css(".findings .dismissed"))
  expect tab.is_visible("Holm Pier: dismissed") and tab.is_visible("6 to review, 1 corrected")
  expect tab.texts(css(".reason")) == ["Leveled after all"]
  tab.click("Remove dismissal")
  expect tab.is_visible("7 to review, 1 corrected") and tab.is_visible("Holm Pier moved")
}

test "a dismissal covers nothing while its step is much larger, and then covers it again" {
  set_time_limit(120s)
  var stations = gauges(5)
  shift(edit stations[2], january(1980), 40)
  tab = open_on(stations)
  dismiss(tab, "Real")
  correct(tab, "S2", "1980-01", "100")
  expect entries(tab) == [
    "Jan 1980 · corrected by +100 mm · by hand",
    "Jan 1980 · +139 mm · 4 agree",
    "Jan 1980 · dismissal · covers nothing now",
  ]
  tab.click(css(".findings .dismissed"))
  expect tab.texts(css(".reason")) == ["Real"] and tab.is_visible("1 to review, 1 corrected")
  tab.click(css(".findings .corrected"))
  tab.click("Remove correction")
  expect entries(tab) == ["Jan 1980 · +39 mm · 4 agree · dismissed"]
  expect tab.is_visible("0 to review, 0 corrected")
}

test "a dismissal whose step has been corrected says what it was for" {
  var stations = gauges(5)
  shift(edit stations[2], january(1980), 40)
  tab = open_on(stations)
  expect entries(tab) == ["Jan 1980 · +39 mm · 4 agree"]
  dismiss(tab, "Real")
  correct(tab, "S2", "1980-01", "−40")
  tab.click(css(".findings .dismissed"))
  expect tab.texts(css(".verdict")) == [
    "This dismissal covers nothing now. It was for a blame of +39 mm in Jan 1980, "
      + "and would cover one like that again.",
  ]
}

test "a dismissed step that becomes a blame is listed afresh, and loading keeps or discards all" {
  set_time_limit(120s)
  var stations = gauges(3)
  shift(edit stations[1], january(1980), 60)
  tab = open_on(stations)
  expect entries(tab) == ["Jan 1980 · +60 mm · 2 agree"]
  set_aside(tab, "S0", "1975-01", "1984-12")
  expect tab.texts(css(".findings b")) == ["S0", "S1 or S2"]
  tab.click(css(".findings .unresolved"))
  dismiss(tab, "Can't tell")
  tab.click("Load data")
  expect tab.is_visible("Opening other levels discards your 2 decisions.")
  tab.click("Cancel")
  load(tab, "again.csv", levels_file(stations))
  expect entries(tab)
    == ["Jan 1975 to Dec 1984 · set aside", "Jan 1980 · 60 mm · unresolved · dismissed"]

  tab.click(css(".findings .set-aside"))
  tab.click("Remove span")
  expect entries(tab)
    == ["Jan 1980 · +60 mm · 2 agree", "Jan 1980 · dismissal · covers nothing now"]
  expect tab.is_visible("1 to review, 0 corrected")
  tab.click("Load data")
  expect tab.is_visible("Opening other levels discards your 1 decision.")
  tab.click("Cancel")
  load(tab, "other.csv", levels_file(gauges(3)))
  expect entries(tab) == []
}

test "a warning can be dismissed, but not by a second tab that had its form open too" {
  (one, other) = (open_on(rebuilt(1985, 200)), open_tab("/"))
  other.click("Dismiss this step")
  dismiss(one, "New site")
  other.type("Reason", "Moved")
  other.click("Dismiss")
  expect other.texts(role(:alert)) == ["Another tab has changed this, and it's no longer listed."]
  expect entries(other) == ["Jan 1985 · +201 mm · across a gap · dismissed"]
}

test "the other decisions are exported in order of time, and a dismissal has its step's span" {
  set_time_limit(120s)
  var stations = gauges(2)
  rebuild(edit stations[1], january(1979) + 9, january(1980), 50)
  tab = open_on(stations)
  dismiss(tab, "Can't tell, yet")
  set_aside(tab, "S0", "1995-01", "1995-01", reason: "=Later")
  set_aside(tab, "S1", "1971-01", "1971-06", reason: "Earlier")
  expect exported_rows(tab, "Other decisions")[1..] == [
    ["set aside", "S1", "", "1971-01", "1971-06", "Earlier"],
    ["dismissed", "S0", "S1", "1979-10", "1980-01", "Can't tell, yet"],
    ["set aside", "S0", "", "1995-01", "1995-01", "'=Later"],
  ]
  expect entries(tab).map(entry => "{entry.cut_text(" · ").0}")
    == ["Jan 1971 to Jun 1971", "Jan 1980", "Jan 1995"]
}

test "a form can be filled in, left and sent by keyboard, and fits a phone" {
  set_time_limit(120s)
  tab = open_tab("/")
  tab.resize(320, 640)
  tab.press_in("Set months aside", "enter")
  tab.press("escape")
  expect tab.is_focused("Set months aside") and tab.count(css("dialog")) == 0
  tab.press("enter")
  for (field, text) in [
    ("First month", "2000-01"),
    ("Last month", "2000-03"),
    ("Reason", "x".repeat(200)),
  ] {
    tab.press("tab")
    expect tab.is_focused(field)
    tab.type(field, text)
  }

  form = tab.bounding_box(css("dialog"))
  expect form.x >= 0.0
    and form.x + form.width <= 320.0
    and not tab.overflows_horizontally(css("dialog"))
  tab.press("enter")
  expect entries(tab).has("Jan 2000 to Mar 2000 · set aside")
  expect not tab.overflows_horizontally(css("html"))
  tab.press("tab")
  expect tab.is_focused("Remove span")
}
