import test_tabs { css }
import ../rules/eggs { Removed }
import ../rules/entries { Hatch }
import ../visits { aged, candled, days_ago, open_tray }

with test_tabs

test "each entry is listed with what followed from it" {
  // Each egg has gone from 5,800 / 90 g to 98% of that, and 0.94 × 0.98 is 0.921.
  burst = Check { date: days_ago(16), removed: Removed { cracked: 9 }, after: 5616 }
  hatch = Hatch { date: days_ago(2), ducklings: 75 }
  checks = candled(30).entries.checks + [burst]
  tab = open_tray(aged(30, checks: checks, transfer: days_ago(5), hatch: hatch))

  expect tab.texts(css("tbody tr")) == [
    "Jan 30, day 0 Setting – 7,500 g 100 70.0 g – –",
    "Feb 9, day 10 Candling 6 infertile, 3 dead, 1 cracked 7,080 → 6,300 g 90 65.8 g 6.0% 5.0%",
    "Feb 13, day 14 Removal 9 cracked * → 5,616 g 81 63.2 g 7.9% 7.0%",
    "Feb 24, day 25 Transfer – – – – – –",
    "Feb 27, day 28 Hatch of 75 6 didn't hatch – 0 – – –",
  ]
  expect tab.is_visible("* {wording.assumed_average}")
}
