import test_tabs { css, open_tab }
import ../rules/examples { add, three_incubators }
import ../visits { aged, open_with, weighed }

with test_tabs

// A day is 14.4 wide. The target is at 110, and with a reach of 2 points, each is 50 high.
test "a dry tray's line rises above the band, and a wet one's falls below it" {
  var log = three_incubators()
  add(edit log, "Dry", weighed(11, 62))
  add(edit log, "Wet", weighed(21, 90))
  add(edit log, "New", aged(1))
  tab = open_with(log)

  expect tab.texts(css(".chart .level")) == ["+2.0%", "Target", "−2.0%"]
  expect tab.attribute(css("[data-standing=dry] .trace"), "points") == "46,110 190,50"
  expect tab.attribute(css("[data-standing=wet] .trace"), "points") == "46,110 334,160"
  expect tab.count(css("[data-standing=dry] .dot[cx='190'][cy='50']")) == 1
  expect tab.attribute(css(".band"), "y") == "70" and tab.attribute(css(".band"), "height") == "80"
  expect tab.texts(css(".chart .name")) == ["Dry", "Wet"]
}

test "a name that had no room shows while its row is pointed at" {
  var log = three_incubators()
  add(edit log, "A1", weighed(11, 61))
  add(edit log, "A2", weighed(11, 62))
  tab = open_with(log)

  expect tab.texts(css(".chart .name")) == ["A2"]
  tab.click(css(".batch-line"))
  tab.hover(css(".tray-row b", text: "A1"))
  expect tab.texts(css(".chart .name")) == ["A1"]
}

test "the keyboard picks out each tray's line just as the pointer does" {
  tab = open_tab("/")
  at_rest = tab.texts(css(".chart .name"))
  for link in tab.texts(css(".tray-row a")) {
    tab.hover(link)
    pointed = (tab.texts(css(".chart .name")), tab.count(css(".faded")))
    tab.hover(css("h1"))
    tab.focus(link)
    expect (tab.texts(css(".chart .name")), tab.count(css(".faded"))) == pointed
    tab.focus("Today")
    expect tab.texts(css(".chart .name")) == at_rest
  }
}

test "with 48 trays the chart stays by the advice, and none of its labels overlap" {
  (width, stem, spread) = each((390, "A", 2), (390, "WM Khaki wide ", 30), (1280, "ถาดไข่เป็ด", 9))
  var log = three_incubators()
  for week, age in [3, 8, 15, 25] {
    for i in 0..12 {
      add(edit log, "{stem}{12 * week + i}", weighed(age, max(5 * age + (i - 6) * spread, -40)))
    }
  }

  tab = open_with(log)
  tab.resize(width, 800)
  tab.click(css(".batch:first-child summary"))
  (advice, chart) =
    (tab.bounding_box(css("[aria-label=Left] .advice")), tab.bounding_box(css(".chart")))
  expect advice.y <= chart.y < advice.y + advice.height + 30.0

  // The widest names take a line each, so only a handful of those fit.
  expect tab.count(css(".chart .name")) >= 4
  labels = tab.bounding_boxes(css(".chart text"))
  for i, label in labels { expect not labels[..i].any(other => label.overlaps(other)) }
}
