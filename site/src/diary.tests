// Whatever is done on the page, the advice goes by the humidity that the eggs really had. The model
// is a diary, which has how things stood each morning.
import random
import test_tabs { BrowserTab, css }
import ./rules/hatchery { Hatchery }
import ./visits {
  add_incubator, come_back, days_ago, edit_humidity, open_with, set_tray, submit, submit_for, weigh,
}

with test_tabs

const incubators: List<Text> = ["Left", "Right", "Spare"]
const trays: List<Text> = ["A1", "A2"]

type Event =
  | edit_form
  | save_form_unchanged
  | follow_advice
  | weigh_tray
  | move_tray
  | delete
  | sleep

// Each incubator's humidity, and each tray's incubator.
data State { humidities: List<Int> = [55, 50, 60], places: List<Size> = [0, 1] }

// Everything is entered on the diary's first day, when the trays are a week old and are weighed.
data Diary {
  now: State = State {},
  mornings: List<State> = [State {}],
  weighed_on: List<Size> = [0, 0],
  standing: List<Size> = [0, 1, 2],
}

fn Diary.today(self) -> Size { @mornings.size - 1 }

// `way` is 1 for trays that are too dry, and -1 for those that are too wet.
fn Diary.step(self, place: Size, way: Int) -> Int? {
  inside = [0, 1].filter(tray => @now.places[tray] == place)
  latest = try inside.map(tray => @weighed_on[tray]).max()
  morning = @mornings[latest]
  had = inside
    .filter(tray => @weighed_on[tray] == latest)
    .map(tray => morning.humidities[morning.places[tray]])
  unsuited = try had.max_by(humidity => humidity * way)
  if (@now.humidities[place] - unsuited) * way > 0 { none } else { unsuited + 3 * way }
}

fn Diary.heading(self, place: Size, way: Int) -> Text {
  if not @now.places.has(place) { return "Empty" }
  humidity = @step(place, way) else return "Keep the new humidity for now"
  "{if way > 0 { "Raise" } else { "Lower" }} the humidity to {humidity}%"
}

fn weigh_off_target(tab: BrowserTab, tray: Str, today: Int, way: Int) {
  weigh(tab, tray, 7500 - 35 * (7 + today) - 105 * way)
}

// Each run takes seconds in Chromium, so there are a few long ones.
test "after any edits, presses, moves and weighings, the advice agrees with the diary" {
  set_time_limit(3m)
  seed = each(0..10)
  var draw = random.new(seed), tab = open_with(Hatchery()), diary = Diary {}
  way = if seed % 2 == 0 { 1 } else { -1 }
  for place, name in incubators { add_incubator(tab, name, diary.now.humidities[place]) }
  for place, name in trays {
    set_tray(tab, name, incubators[place], days_ago(7))
    weigh_off_target(tab, name, 0, way)
  }

  for _ in 0..20 {
    (place, tray) = (diary.standing[draw.below(diary.standing.size)], draw.below(trays.size))
    (name, present) = (incubators[place], diary.now.humidities[place])
    match Event.all[draw.below(Event.all.size)] {
      :edit_form => {
        humidity = 48 + draw.below(15)
        edit_humidity(tab, name, humidity)
        if diary.today() == 0 and humidity != present {
          diary.mornings[0].humidities[place] = humidity
        }

        diary.now.humidities[place] = humidity
      }
      :save_form_unchanged => submit(tab, "Edit {name}, {present}% humidity", [])
      :follow_advice => if diary.step(place, way) is some(humidity) {
        tab.reload()
        tab.click(css("[aria-label={name}] .advice button"))
        diary.now.humidities[place] = humidity
      }
      :weigh_tray => {
        weigh_off_target(tab, trays[tray], diary.today(), way)
        diary.weighed_on[tray] = diary.today()
      }
      :move_tray => {
        submit_for(tab, trays[tray], "Edit tray", [("Incubator", name)])
        if diary.today() == 0 { diary.mornings[0].places[tray] = place }
        diary.now.places[tray] = place
      }
      :delete => if diary.standing.size == 3 and not diary.now.places.has(place) {
        for button in ["Edit {name}, {present}% humidity", "Delete"] { tab.click(button) }
        diary.standing.retain(other => other != place)
      }
      :sleep => {
        tab = come_back(tab, 1)
        diary.mornings.push(diary.now)
      }
    }

    expect tab.texts(css(".advice h4")) == diary.standing.map(shown => diary.heading(shown, way))
  }
}
