// What's been typed in a sheet. It's kept as text, so that a slip can outlast a reload and be named
// at its row, and it's read here as the fields of a tray's own form would read it.
import unicode
import ./eggs { Count }
import ./moisture { Grams }

pub table Field | label: Str {
  name          | "Tray name"
  flock         | "Parent flock"
  eggs          | "Eggs set"
  tare          | "Empty tray (g)"
  weight        | "With eggs (g)"
  before        | "Tray weight (g)"
  infertile     | "Infertile"
  dead          | "Dead"
  cracked       | "Cracked"
  after         | "Weight afterward (g)"
  ducklings     | "Ducklings"
}

// A field that doesn't hold a number in its range, or is needed and blank.
pub data Slip { field: Field }

pub data Typed { texts: Map<Field, Text> = Map() }

pub fn Typed.text(self, field: Field) -> Text { @texts.get(field) else "" }

pub fn Typed.is_blank(self, field: Field) -> Bool { unicode.trim(@text(field)).is_empty() }

pub fn Typed.number(self, field: Field) -> Int {
  whole_number(@text(field)) else fail Slip { field }
}

pub fn Typed.grams(self, field: Field) -> Grams? {
  if @is_blank(field) { return none }
  Grams.of(@number(field)) else fail Slip { field }
}

pub fn Typed.count(self, field: Field) -> Count? {
  if @is_blank(field) { return none }
  Count.of(@number(field)) else fail Slip { field }
}

// The digits can be in any script, with commas between the thousands.
pub fn whole_number(text: Str) -> Int? {
  var plain = ""
  for letter in unicode.trim(text).chars {
    if unicode.digit_value(letter) is some(digit) {
      plain.add("{digit}")
    } else {
      plain.push_char(letter)
    }
  }

  number = try plain.replace(",", "").to_int()
  if plain.has(',') and plain.replace("+", "") != number.with_commas() { none } else { number }
}
