import test_tabs { css, open_tab }
import ../rules/examples { add, three_incubators }
import ../visits { aged, open_with, weighed }

with test_tabs

// A day is 14.4 wide. The target is at 110, and with a reach of 2 points, each is 50 high.
test "a dry tray's line rises above the band, and a wet one's falls below it" {
  var log = three_incubators()
  add(edit log, "Dry", weighed(11, 62))
  add(edit log, "Wet", weighed(21, 90))
  add(edit log, "New", aged(1))
  tab = open_with(log)

  expect tab.texts(css(".chart .level")) == ["+2.0%", "Target", "−2.0%"]
  expect tab.attribute(css("[data-standing=dry] .trace"), "points") == "46,110 190,50"
  expect tab.attribute(css("[data-standing=wet] .trace"), "points") == "46,110 334,160"
  expect tab.count(css("[data-standing=dry] .dot[cx='190'][cy='50']")) == 1
  expect tab.attribute(css(".band"), "y") == "70" and tab.attribute(css(".band"), "height") == "80"
  expect tab.texts(css(".chart .name")) == ["Dry", "Wet"]
}

test "a name that had no room shows while its row is pointed at" {
  var log = three_incubators()
  add(edit log, "A1", weighed(11, 61))
  add(edit log, "A2", weighed(11, 62))
  tab = open_with(log)

  expect tab.texts(css(".chart .name")) == ["A2"]
  tab.click(css(".batch-line"))
  tab.hover(css(".tray-row b", text: "A1"))
  expect tab.texts(css(".chart .name")) == ["A1"]
}

test "the keyboard picks out each tray's line just as the pointer does" {
  tab = open_tab("/")
  at_rest = tab.texts(css(".chart .name"))
  for link in tab.texts(css(".tray-row a")) {
    tab.hover(link)
    pointed = (tab.texts(css(".chart .name")), tab.count(css(".faded")))
    tab.hover(css("h1"))
    tab.focus(link)
    expect (tab.texts(css(".chart .name")), tab.count(css(".faded"))) == pointed
    tab.focus("Today")
    expect tab.texts(css(".chart .name")) == at_rest
  }
}
