import test_tabs { css, open_tab }

with test_tabs

// These rates come from a separate least-squares fit of the sample's levels, made in Python.
test "the rise is shown before and after a correction, between the cursors" {
  tab = open_tab("/")
  tab.type("Correction in millimeters", "-68")
  tab.click("Accept correction")
  expect tab.texts(css(".rise dd")) == ["+44.2 mm", "+24.6 mm"]
  for _ in 0..10 { tab.press_in("First cursor", "pageup") }
  for _ in 0..20 { tab.press_in("Last cursor", "pagedown") }
  expect tab.texts(css(".rise p")) == ["Jan 1985 to Dec 2004 · 226 readings"]
  expect tab.texts(css(".rise dd")) == ["+71.1 mm", "+20.8 mm"]
  expect tab.texts(css(".stations tbody td, .stations tbody th"))[12..16]
    == ["Port Ansel", "1", "+71.1 mm", "+20.8 mm"]
}

test "the cursors can't cross, and too short a span has no trend" {
  tab = open_tab("/")
  for _ in 0..51 { tab.press_in("First cursor", "pageup") }
  tab.press_in("Last cursor", "left")
  expect tab.texts(css(".cursor")) == ["Dec 2024", "Dec 2024"]
  expect tab.texts(css(".rise dd")) == ["–", "–"]
}
