import json
import ./eggs { Removed }
import ./entries { Check, Hatch }
import ./examples { add, day, setting, three_incubators, progress_at, progress_with }
import ./tray { Label }

fn sound_log() -> Hatchery {
  var log = three_incubators()
  log.change_incubator(1, "Left", 52, day(9))
  log.change_incubator(1, "Left", 58, day(12))
  add(edit log, "T4", progress_with([], hatch: Hatch { date: day(27), ducklings: 80 }))
  add(edit log, "T4", progress_at(6, 50))
  candling = Check { date: day(14), before: 7150, removed: Removed { dead: 10 }, after: 6485 }
  add(edit log, "T5", progress_with([candling]), flock: "Khaki")
  log
}

fn restore_edited(from: Text, to: Text) -> Hatchery {
  from_backup(json.decode<Hatchery>(json.encode(sound_log()).replace(from, to)), day(27))
}

test "a sound backup is restored as it is, though a finished tray's name is in use again" {
  expect from_backup(sound_log(), day(27)) == sound_log()
}

test "names that a form would refuse are refused" {
  expect restore_edited("T5", each("T4", " t4")) fails Refusal.name_taken("T4")
  expect restore_edited("Right", "LEFT") fails Refusal.name_taken("Left")
  expect restore_edited(each("T5", "Right"), " ") fails Refusal.no_name
  expect restore_edited("Khaki", "") fails Refusal.no_flock
}

test "a name can be as long as its field allows, in any script, and no longer" {
  (name, limit): (Text, Size) = each(("T5", 16), ("Khaki", 40), ("Right", 40))
  expect restore_edited(name, "ก".repeat(limit)) succeeds
  expect restore_edited(name, "ก".repeat(limit + 1)) fails Refusal.name_too_long(_)
}

test "days that are out of order are refused" {
  expect restore_edited(`"hatch_day":28`, `"hatch_day":5`) fails Refusal.days_out_of_order
  days: Text = each("[7,26]", "[14,7]", "[7,7]")
  expect restore_edited("[7,14,25]", days) fails Refusal.days_out_of_order
}

test "a check, a hatch or a change of humidity can't be dated tomorrow" {
  date: Text = each("2027-02-07", "2027-02-28", "2027-02-10", "2027-02-13")
  expect restore_edited(date, "2027-03-01") fails Refusal.in_the_future(_)
}

test "changes of humidity have to be in order, with one to a day" {
  expect restore_edited("2027-02-10", each("2027-02-13", "2027-02-14")) fails Mistake.out_of_order
}

test "the next change of humidity mends those that a wrong clock put in the future" {
  var log = sound_log()
  for (age, humidity) in [(400, 60), (401, 61), (27, 62)] {
    log.change_incubator(1, "Left", humidity, day(age))
  }

  left = from_backup(log, day(27)).incubators[0]
  expect [9, 10, 27, 28].map(age => left.humidity_at_start_of(day(age))) == [55, 52, 58, 62]
}

test "a check that's blank, or has lost the removal between its weights, is refused" {
  expect restore_edited(`"before":7150,`, "") fails HalfCheck { tray: "T4", .. }
  expect restore_edited(`"dead":10`, `"dead":0`) fails HalfCheck { tray: "T5", .. }
}

test "a flock that's spelled in two ways is counted as one" {
  expect restore_edited("Khaki", " PEKIN").flock_names() == ["Pekin"]
}

// The first two are one name, so that steps often clash.
table Name | typed: Str {
  plain    | "T4"
  untidy   | " t4 "
  thai     | "ถาด ๕"
}

type Slot = Int where 0 <= it <= 2
type Edit = relabel(name: Name, flock: Name) | move(Slot) | candle | transfer | hatch | unhatch

type Step =
  | set(name: Name, flock: Name)
  | change(Slot, Edit)
  | delete(Slot)
  | rename_incubator(Slot, Name)
  | delete_incubator(Slot)

fn take_step(edit log: Hatchery, step: Step) {
  match step {
    :set(name, flock) => _ = log.set_tray(label_of(name, flock), setting(), day(28))
    :change(slot, chosen) => make_edit(edit log, log.trays.get(slot)?.id else return, chosen)
    :delete(slot) => log.remove_tray(log.trays.get(slot)?.id else return)
    :rename_incubator(slot, name) => log.change_incubator(slot + 1, name.typed, 60, day(28))
    :delete_incubator(slot) => log.remove_incubator(slot + 1)
  }
}

fn label_of(name: Name, flock: Name) -> Label {
  Label { name: name.typed, flock: flock.typed, incubator: 1 }
}

fn make_edit(edit log: Hatchery, id: Int, chosen: Edit) {
  log.change_tray(id, day(28), (label, written) => match chosen {
    :relabel(name, flock) => label = label_of(name, flock)
    :move(slot) => label.incubator = slot + 1
    :candle => _ = written.add_check(Check { date: day(20), removed: Removed { dead: 50 } })
    :transfer => written.transfer = day(25)
    :hatch => written.hatch = Hatch { date: day(28), ducklings: 40 }
    :unhatch => written.hatch = none
  })
}

test "a backup of any log that the forms have made is restored unchanged" (steps: List<Step>) {
  var log = sound_log()
  for step in steps {
    earlier = copy log
    take_step(edit log, step) catch _ { expect log == earlier }
  }

  expect from_backup(json.decode<Hatchery>(json.encode(log)), day(28)) == log
}

// These are three flocks. The last two differ only by a tone mark.
table Spelling | typed: Str {
  plain        | "Pekin"
  loud         | "PEKIN"
  padded       | " pekin "
  white        | "ขาว"
  white_padded | "ขาว "
  rice         | "ข้าว"
}

test "each tray in turn takes the spelling of the first other tray of its flock" (
  spellings: List<Spelling>,
) {
  var log = three_incubators()
  for i, _ in spellings { add(edit log, "T{i}", progress_with([]), flock: "<{i}>") }

  var text = json.encode(log), model = spellings.map(spelling => Text(spelling.typed))
  for i, spelling in spellings { text = text.replace("<{i}>", spelling.typed) }
  for i in 0..model.size {
    own = Text(model[i].trim())
    others = model[..i] + model[i + 1..]
    model[i] = others.first_where(other => other.trim().equals_no_case_ascii(own)) else own
  }

  restored = from_backup(json.decode<Hatchery>(text), day(27))
  expect restored.trays.map(tray => tray.label.flock) == model
}

type Outcome = restored(Hatchery) | refused(Refusal)

// The model saves each tray again, as its form would, and so compares it with every other. A rule
// that's added for a tray's form and not for a restore belongs in this test.
fn saved_in_turn(backup: Hatchery) -> Outcome {
  var log = copy backup
  for tray in backup.trays {
    log.change_tray(tray.id, day(28), (_, _) => {}) catch Refusal(reason) {
      return :refused(reason)
    }
  }

  :restored(log)
}

fn restored_at_once(backup: Hatchery) -> Outcome {
  :restored(from_backup(backup, day(28)) catch Refusal(reason) { return :refused(reason) })
}

data Labeled { name: Name, flock: Spelling, is_finished: Bool }

test "a restore tidies and refuses trays just as saving each on its form would" (
  labels: List<Labeled>,
  with_no_flock: Slot?,
) {
  var log = three_incubators()
  for i, label in labels {
    hatch: Hatch? = if label.is_finished { Hatch { date: day(28), ducklings: 80 } } else { none }
    add(edit log, "[{i}]", progress_with([], hatch: hatch), flock: "<{i}>")
  }

  var text = json.encode(log)
  for i, label in labels {
    flock = if with_no_flock == i { " " } else { label.flock.typed }
    text = text.replace("[{i}]", label.name.typed).replace("<{i}>", flock)
  }

  backup = json.decode<Hatchery>(text)
  expect restored_at_once(backup) == saved_in_turn(backup)
}
