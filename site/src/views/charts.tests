import test_tabs { css, open_tab }
import ../rules/sample { sample_network }

with test_tabs

test "a strip draws the first station less the second, and skips their gaps" {
  tab = open_tab("/")
  tab.click("All pairs")
  path = tab.attribute(css(`svg[aria-label="Port Ansel − Tarn Ferry"] .line`), "d") else ""
  stations = sample_network().stations
  for month in 0..600 {
    if stations[3].levels[month] is some(ansel) and stations[4].levels[month] is some(ferry) {
      point = "{month}.5 {ferry - ansel}"
      expect path.contains("L{point}") or path.contains("M{point}h0")
    } else {
      expect not path.contains("L{month}.5") and not path.contains("L{month + 1}.5")
    }
  }
}
