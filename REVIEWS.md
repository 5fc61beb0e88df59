# Reviews

## 2027-01-08, at f52c27e

One bug was found, and there are three named gaps for the owner to decide.

### What was tried

All of it was in Chromium, at desktop and phone sizes, and none on a real phone. These held up:

- The drying lines of 1,000 random trays against a model in exact fractions, and the timeline's marks
  against the listed jobs in 20 random logs. They had several weights on a day, gains, removals with
  and without weights, late jobs, the hatcher and a Thai name.
- Odd numbers and dates in a form and in a sheet, and a Thai browser on Bangkok time.
- Escape and Back pressed again and again, two tabs, storage that fills and is then freed, a browser
  killed just after a save, restoring a backup and undoing that, and opening with the server gone.
- Sheets of 60 trays in a log of 3,000. Saving and restoring each took about a second at most.

Unless it says otherwise, each tray below has 100 eggs, set at 7,500 g on a 500 g tray, with the
default target, in incubator Left at 55%.

### Bug: on a phone, a second tap on Save silently erases what was saved

**Input.** Use a touch screen of 390 × 844, with one tray on day 7. On Today, press its Candle job,
and enter 7255, 5 infertile and 6915 afterward. Tap the middle of Save, and tap the same spot again
0.6 to 0.8 seconds later.

**The right answer.** The candling stays saved. The worker only meant to press Save, and the first
weight can't be taken again once the eggs are out.

**What it did.** The first tap saves, and the second lands on the toast's Undo, which has come up
where Save was. The entry is gone and so is the toast, with no message and no way to redo it. The
form has closed, just as it does after a good save.

A whole sheet goes the same way, when the taps are near the top of Save, at (287, 760). A candling
round of 12 trays left no entries, and a new batch of 12 left no trays. What was typed is lost, and a
reload doesn't bring the sheet back.

It happened at 390 × 800 and 360 × 640 too. At 1280 × 800, the two buttons are apart. Taps 0.15 to 0.3
seconds apart were harmless in a small log. But with 2,000 finished trays and the processor slowed four
times, a double tap 0.2 seconds apart erased the round too.

### Gaps for the owner to decide

1. **Should the log remember the humidity that a moved tray was weighed in?** It takes the tray to
   have been in its new incubator all along, so the advice can be well off, with no warning.
   - With Left at 60%, A1 weighs 7,150 g on day 7, and Today says to raise it to 63%. Move A1 to an
     empty incubator at 50%, and it says "Raise the humidity to 53%". That's drier than the 60% that
     dried it too fast.
   - With Left at 55%, A1 weighs 7,150 g and A2 7,360 g on day 7, and Right is empty at 85%. The page
     offers "Move A1 to Right", though A1 needs about 58%. Once that's pressed, it says "Raise the
     humidity to 88%".
2. **Should deleting a removal always be questioned, if the tray has been weighed since?** Record 2
   infertile eggs on day 7 with no weights, and 7,017 g on day 10, which is 5.0% (estimate). Delete
   day 7's entry. Nothing is asked, and it's now 6.9% with no mark, and "483 g of water lost". This is
   the accepted limit on unrecorded eggs, but here the page had been told of them. README.md said that
   any such deletion is questioned, and now gives the limit.
3. **Should a backdated removal be questioned, if it makes a later weighing a gain?** On day 7, a tray
   goes from 7,255 g to 7,120 g as 2 eggs come out, and on day 10 it's 7,017 g, which is 5.0%. Enter
   day 7's 2 eggs a second time, with no weights. Nothing is asked, though a gain is questioned when
   it's typed. The tray is now 3.0% (estimate) with "32 g gained", and Today says to lower the humidity
   to 52%.

The other named gaps that were tried did just what README.md says. Two eggs that nobody records show
as 6.9% for a true 5.0%. Ten heavy eggs that come out unweighed show as 6.1% (estimate) for a true 5.0%.

## 2027-01-08, a second review, at 7ede90b

One more bug was found, and three more gaps for the owner to decide. The code hasn't changed since the
review above, so its bug and its gaps are still open. The usual tray and incubator are the same here.

### What was tried

This looked where that review didn't, again in Chromium and not on a real phone. These held up:

- The Flocks table's totals, three rates and ranking, against a model in exact fractions, in 15 random
  logs of 60 trays. Sorting that table, and sorting, searching and filtering Trays.
- Names with markup, emoji or half of one, and Thai names that differ only by a tone mark.
- Odd targets and days in Settings, odd addresses, and Today left open into the next day.
- A saved log that's cut short, and backups that are cut short, empty, doubled, begun with a byte order
  mark or chosen twice.
- Setting a batch by keyboard, and 60 rows at fault on a screen of 360 × 640.
- A double tap on a Move button, the same candling row entered twice, a removal redated past a
  weighing, and correcting a hatch after its tray's name has been used again.

### Bug: a backup freezes the page for up to minutes, once flocks have come and gone

**Input.** A log of 3,000 finished trays, set 12 a week, each with three candlings, a transfer and a
hatch. That's 1.8 MB, and README.md says that there's room for a few thousand trays. The first 100
trays are from the flock "เป็ดปักกิ่ง รุ่นที่ 1", the next 100 from "เป็ดปักกิ่ง รุ่นที่ 2", and so on to 30. In
Settings, press **Download a backup**. Then restore that file in a fresh browser.

**The right answer.** Each takes about a second, as it does for the same trays from one flock. A
hatchery replaces its parent flocks, this one is in Thailand, and a backup is its only other copy.

**What it did.** The file arrived at once, but the page then answered nothing for 46 seconds. The
restore took 44 seconds to ask its question, with no sign that it was working. It did restore all 3,000
trays. Today, Trays and Flocks each open in under a second with that log.

| Trays | Flocks | Frozen after Download | With the processor slowed four times |
|-|-|-|-|
| 3,000 | 1, with a Thai name | 0.5 s | not tried |
| 3,000 | 30 in turn, with English names | 6 s | not tried |
| 3,000 | 12 with Thai names, 4 at a time | 31 s | not tried |
| 3,000 | 30 in turn, with Thai names | 46 s | 162 s |
| 1,000 | 10 in turn, with Thai names | 6 s | 13 s |

### Gaps for the owner to decide

1. **Should a new incubator's humidity be correctable?** Mending it a moment later counts as a real
   change, so the wrong figure stands for that day and every day before it. This meets a hatchery that
   starts its log with eggs already set. The advice does say what it takes the humidity to have been,
   but the incubator's form can't change that.
   - In an empty log, add Left with the 55% that's filled in, and at once edit it to its true 70%. Set
     A1 seven days ago, and weigh it today at 7,360 g. Today says "Lower the humidity to 52%", where an
     incubator that was added at 70% gets 67%.
   - At 7,150 g it says "Keep the new humidity for now", in place of "Raise the humidity to 73%".
   - With a slip of 6 that's mended to 60, and 7,360 g, it says "Lower the humidity to 3%".
2. **Should a round that was opened on an earlier day ask about its date?** A1 and A2 weigh 7,234 g on
   day 7. On day 10, press "Weigh 2 trays" and type nothing. Open the page on day 11, and the blank sheet
   comes back, with day 10 in its date field. Enter 7087 for both, and save. Nothing is asked, and Today
   says "Raise the humidity to 58%". On a sheet that's opened on day 11, the same weights give "Keep the
   humidity as it is".
3. **Should a very early transfer be questioned, as an early hatch is?** On day 3, A1 and A2 weigh
   7,330 g, and are losing too much. Open their batch, press "Transfer all", and save. Nothing is asked.
   Left is now "Empty", their weighings and candlings are no longer listed, and Today says that nothing
   is due until day 28.
