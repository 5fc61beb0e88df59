// Why something wasn't saved, and what to look at.
import locale
import ./rules/entries { Mistake }
import ./rules/new_trays
import ./rules/refusals { Refusal }
import ./rules/restoring { HalfCheck }
import ./rules/steps { Objection, Unsaved }
import ./rules/typing { Field }
import ./wording { egg_count, grams, short_date }

pub fn refusal(reason: Refusal) -> Text {
  match reason {
    :no_name => "Give it a name."
    :no_flock => "Say which flock laid the eggs."
    :no_incubator => "The tray's incubator has been deleted. Choose another one for it."
    :name_taken(name) => "The name {name} is already in use."
    :name_too_long(limit) => "A name is longer than the {limit} characters that it may have."
    :in_the_future(date) => "{locale.date(date)} hasn't come yet."
    :incubator_in_use => "This incubator still has trays. Move or transfer them first."
    :days_out_of_order => "Candling can't be after the transfer, which has to be before the hatch."
    :gone => "This has been changed or deleted since you opened it."
  }
}

// A form says what to type, which is no help with a file.
pub fn refusal_of_backup(reason: Refusal) -> Text {
  match reason {
    :no_name => "A tray or an incubator has no name."
    :no_flock => "A tray has no flock."
    :name_taken(name) => "The name {name} is used twice."
    :days_out_of_order => "Its days for candling, transfer and hatch are out of order."
    else => refusal(reason)
  }
}

pub fn half_check(found: HalfCheck) -> Text {
  "Tray {found.tray}'s entry on {short_date(found.date)} is incomplete."
}

pub fn mistake(reason: Mistake) -> Text {
  match reason {
    :lighter_than_tray(date) =>
      "The weight on {short_date(date)} has to be more than the empty tray's."
    :not_duck_eggs(grams_each) => "That would make each egg {grams(grams_each)}. Check the count, and that the weights are in grams."
    :too_many_removed(date, remaining) =>
      "The tray would have only {egg_count(remaining)} to remove on {short_date(date)}."
    :too_many_hatched(remaining) => "The tray would have only {egg_count(remaining)} to hatch."
    :nothing_to_weigh(date) => "The tray would have no eggs to weigh on {short_date(date)}."
    :impossible_loss(date) => "Eggs can't have gained or lost that much by {short_date(date)}. Check the weights and the counts."
    :impossible_removal(date, weight, _) if weight <= 0 =>
      "The tray has to be lighter after the removal on {short_date(date)} than before it."
    :impossible_removal(date, weight, eggs) =>
      "The {egg_count(eggs)} removed on {short_date(date)} can't weigh {grams(weight)}."
    :before_setting(date) => "The entry on {short_date(date)} would be before the eggs were set."
    :after_hatch(date) => "The entry on {short_date(date)} would be after the hatch."
    :out_of_order => "The entries aren't in order of date."
  }
}

table wanted_in(field: Field) -> Str {
  :weight or :before or :after                  => "whole grams, from 1 to 100,000"
  :tare                                         => "whole grams, from 0 to 100,000"
  :eggs                                         => "a whole number from 1 to 1,000"
  :infertile or :dead or :cracked or :ducklings => "a whole number from 0 to 1,000"
  :name or :flock                               => "a name"
}

pub fn objection(reason: Objection) -> Text {
  match reason {
    :slipped(slip) => "{slip.field.label}: Enter {wanted_in(slip.field)}."
    :refused(why) => refusal(why)
    :mistaken(why) => mistake(why)
    :questioned => "Check this row, and then tick its box."
  }
}

// A form and a sheet both say this once they've been left open overnight.
pub const left_open = "Check the date, and then tick the box at the top."

// `names` has the tray of each row.
pub fn unsaved(reason: Unsaved, names: [Text]) -> Text {
  match reason {
    :no_date => "Enter the date."
    :old_date => "Check the date, and then tick the box below it."
    :left_open => left_open
    :no_count => "Enter a number of trays from {new_trays.fewest} to {new_trays.most}."
    :blank => "Every row would be skipped, so there's nothing to save."
    :at_fault(faults) => {
      trays = faults.map(fault => if names[fault.row].is_blank() {
        "row {fault.row + 1}"
      } else {
        names[fault.row]
      })

      "Nothing was saved. Look at {locale.list(trays)}."
    }
  }
}
