import random
import test_tabs { BrowserTab, css, open_tab }
import ../browsing { levels_file, load, open_on }
import ../rules/fixtures { gauges }
import ../rules/sample { sample_network }

with test_tabs

test "a strip draws the first station less the second, and skips their gaps" {
  tab = open_tab("/")
  tab.click("All pairs")
  path = tab.attribute(css(`svg[aria-label="Port Ansel − Tarn Ferry"] .line`), "d") else ""
  stations = sample_network().stations
  for month in 0..600 {
    if stations[3].levels[month] is some(ansel) and stations[4].levels[month] is some(ferry) {
      point = "{month}.5 {ferry - ansel}"
      expect path.contains("L{point}") or path.contains("M{point}h0")
    } else {
      expect not path.contains("L{month}.5") and not path.contains("L{month + 1}.5")
    }
  }
}

test "dragging pans the charts, and dragging a cursor moves just that" {
  tab = open_tab("/")
  tab.resize(1440, 900)
  tab.click("Zoom in")
  width = tab.bounding_box(css(".timeline")).width
  tab.point_at(css(".timeline"), 0.2 * width, 100.0)
  tab.pointer_down()
  tab.point_at(css(".timeline"), 0.9 * width, 100.0)
  tab.pointer_up()
  expect tab.texts(css(".axis span")) == ["1975", "1980", "1985", "1990", "1995"]
  tab.point_at(css(".timeline"), 3.0, 100.0)
  tab.pointer_down()
  tab.point_at(css(".timeline"), 0.4017 * width, 100.0)
  tab.pointer_up()
  tab.point_at(css(".timeline"), 0.6 * width, 100.0)
  expect tab.texts(css(".cursor")) == ["Jan 1985", "Dec 2024"]
  expect tab.texts(css(".axis span"))[0] == "1975"
  tab.click(css(".findings li:last-child button"))
  expect tab.count(css(".step.chosen")) == 10
}

test "each pair's scale is in the millimeters that its line is drawn in" {
  tab = open_tab("/")
  for title in tab.texts(css(".pair figcaption b")) {
    strip = ".pair:has(svg[aria-label='{title}'])"
    frame = (tab.attribute(css("{strip} svg"), "viewBox") else "").words()
      .list()
      .filter_map(it => it.to_float())
    levels = tab.texts(css("{strip} .rule"))
    expect levels.size >= 2 and tab.has_text(css("{strip} figcaption"), "difference, mm")
    for row, level in levels {
      percent = 100.0 * (-(level.to_float() else panic("it's a number")) - frame[1]) / frame[3]
      style = tab.attribute(css("{strip} .rule:nth-of-type({row + 1})"), "style") else ""
      top = style.cut(':').1?.cut('%').0.trim().to_float() else panic("it has a top")
      expect (top - percent).abs() < 0.01
    }
  }
}

fn has_pins_apart(tab: BrowserTab, count: Int) -> Bool {
  plot = tab.bounding_box(css(".record .plot"))
  pins = List.filled_by(count, at => tab.bounding_box(css(".pin:nth-child({at + 1} of .pin)")))
  tab.count(css(".pin")) == count
    and pins.all(
      pin => pin.y >= plot.y
        and pins.count(it => (it.x - pin.x).abs() < pin.width and (it.y - pin.y).abs() < pin.height)
          == 1
    )
}

test "Port Ansel's two note pins don't cover each other" {
  tab = open_tab("/")
  tab.resize(each(1440, 320), 900)
  expect has_pins_apart(tab, 2)
}

test "zooming in keeps the sample's first step in view" {
  tab = open_tab("/")
  tab.click(css(".findings b", text: "Gannet Head"))
  marks = tab.count(css(".step.chosen"))
  tab.click("Zoom in")
  expect marks > 0 and tab.count(css(".step.chosen")) == marks
}

test "however a station's notes crowd together, each pin is seen" {
  set_time_limit(120s)
  var rng = random.new(each(1, 2))
  tab = open_on(gauges(2))
  notes = List.filled_by(20, _ => "S0,{rng.between(1980, 1984)}-0{rng.between(1, 2)},Work")
  load(tab, "notes.csv", "station,month,note\n{notes.join("\n")}")
  tab.resize(each(1440, 320), 900)
  expect has_pins_apart(tab, 20)
}

test "whichever step is chosen, it stays in view all the way in and out" {
  set_time_limit(120s)
  tab = open_tab("/")
  tab.click(css(".findings li:nth-child({each(1..=8)}) button"))
  for button in ["Zoom in", "Zoom out"] {
    for _ in 0..5 {
      tab.click(button)
      expect tab.count(css(".step.chosen")) > 0
    }
  }
}

test "zooming by keys keeps the chosen step in view, but doesn't go back to one that was left" {
  tab = open_tab("/")
  tab.click(css(".findings b", text: "Gannet Head"))
  for _ in 0..8 { tab.press_in("Timeline", "+") }
  expect tab.count(css(".step.chosen")) > 0 and not tab.texts(css(".axis span")).has("2000")
  for _ in 0..30 { tab.press_in("Timeline", "right") }
  expect tab.count(css(".step.chosen")) == 0
  tab.click("Zoom in")
  expect tab.count(css(".step.chosen")) == 0
}

test "the sample opens on Port Ansel's pairs and all years, and the buttons bring each back" {
  set_time_limit(120s)
  tab = open_tab("/")
  (pairs, years) = (tab.texts(css(".pair figcaption b")), tab.texts(css(".axis span")))
  expect pairs.size == 8 and pairs.all(title => title.starts_with("Port Ansel − "))
  expect years == List.filled_by(10, at => "{1975 + 5 * at}")
  for button in ["Zoom in", "Zoom in", "All pairs"] { tab.click(button) }
  expect tab.count(css(".pair")) == 51
  expect tab.texts(css(".axis span")) == ["1990", "1992", "1994", "1996", "1998", "2000"]
  tab.click("All years")
  expect tab.texts(css(".axis span")) == years and tab.count(css(".pair")) == 51
  tab.click("Its neighbors")
  expect tab.texts(css(".pair figcaption b")) == pairs
}

test "a pair's caption has the distance once its stations have positions" {
  tab = open_on(gauges(2))
  expect tab.texts(css(".pair figcaption > *")) == ["S0 − S1", "difference, mm"]
  load(tab, "stations.csv", "station,latitude,longitude\nS0,57,-8\nS1,58,-8")
  expect tab.texts(css(".pair figcaption > *")) == ["S0 − S1", "difference, mm", "111 km"]
}

test "a pair and a rise take 24 months, and with 23 the page says that there are too few" {
  nothing = "There's nothing to compare. Stations have to share two years of readings."
  var stations = gauges(2, years: 2)
  tab = open_on(stations)
  expect tab.count(css(".pair")) == 1 and not tab.is_visible(nothing)
  expect tab.texts(css(".rise p")) == ["Jan 1970 to Dec 1971 · 24 readings"]
  expect tab.texts(css(".rise dd")) == ["−155.0 mm", "−155.0 mm"]
  for edit station in stations { station.levels.truncate(23) }
  load(tab, "levels.csv", levels_file(stations))
  expect tab.count(css(".pair")) == 0 and tab.is_visible(nothing)
  expect tab.texts(css(".rise p")) == ["Jan 1970 to Nov 1971 · 23 readings, too few for a trend"]
  expect tab.texts(css(".rise dd")) == ["–", "–"]
}
