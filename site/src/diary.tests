// Whatever is done on the page, the advice goes by the humidity that the eggs really had. The model
// is a diary, which has each morning's humidity.
import random
import test_tabs { BrowserTab, css }
import ./rules/hatchery { Hatchery }
import ./visits {
  add_incubator, advice_for, come_back, days_ago, edit_humidity, open_with, set_tray, submit, weigh,
}

with test_tabs

type Event = edit_form | save_form_unchanged | follow_advice | weigh_tray | sleep

// Everything is entered on the diary's first day, when the tray is a week old.
data Diary { present: Int = 55, mornings: List<Int> = [55], weighed_on: Size = 0 }

fn Diary.today(self) -> Size { @mornings.size - 1 }

// `way` is 1 for a tray that's too dry, and -1 for one that's too wet.
fn Diary.step(self, way: Int) -> Int? {
  unsuited = @mornings[@weighed_on]
  if (@present - unsuited) * way > 0 { none } else { unsuited + 3 * way }
}

fn weigh_off_target(tab: BrowserTab, today: Int, way: Int) {
  weigh(tab, "A1", 7500 - 35 * (7 + today) - 105 * way)
}

// Each run takes seconds in Chromium, so there are a few long ones.
test "after any edits, presses and weighings, the advice agrees with the diary" {
  set_time_limit(120s)
  seed = each(0..10)
  var draw = random.new(seed)
  (way, verb) = if seed % 2 == 0 { (1, "Raise") } else { (-1, "Lower") }
  var tab = open_with(Hatchery()), diary = Diary {}
  add_incubator(tab, "Left", 55)
  set_tray(tab, "A1", "Left", days_ago(7))
  weigh_off_target(tab, 0, way)

  for _ in 0..16 {
    match Event.all[draw.below(Event.all.size)] {
      :edit_form => {
        humidity = 48 + draw.below(15)
        edit_humidity(tab, "Left", humidity)
        if diary.today() == 0 and humidity != diary.present { diary.mornings[0] = humidity }
        diary.present = humidity
      }
      :save_form_unchanged => submit(tab, "Edit Left, {diary.present}% humidity", [])
      :follow_advice => if diary.step(way) is some(humidity) {
        tab.reload()
        tab.click("I've set it to {humidity}%")
        diary.present = humidity
      }
      :weigh_tray => {
        weigh_off_target(tab, diary.today(), way)
        diary.weighed_on = diary.today()
      }
      :sleep => {
        tab = come_back(tab, 1)
        diary.mornings.push(diary.present)
      }
    }

    expected = diary.step(way).map(humidity => "{verb} the humidity to {humidity}%")
    expect advice_for(tab, "Left")[0] == (expected else "Keep the new humidity for now")
  }
}
