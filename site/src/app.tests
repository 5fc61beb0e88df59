import test_tabs { open_tab }

with test_tabs

test "an unknown address leads back to Today" {
  tab = open_tab("/pond")
  tab.click("Go to Today")
  expect tab.title() == "Today · Duck Egg Log"
}
