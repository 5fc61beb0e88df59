// The rules for the names of incubators, trays and flocks. Two names are the same if they have one
// key, which ignores case and the spaces around them. Each rule passes over the one of the `others`
// that has the same id.
import unicode
import ./incubator { Incubator }
import ./refusals { Refusal }
import ./tray { Label, Tray }

// These count characters. A tray's name is shorter, since it's written on the charts.
pub const longest_name = 40
pub const longest_tray_name = 16

pub fn for_incubator(id: Int, typed: Str, others: [Incubator]) -> Text {
  name = unicode.trim(typed)
  if name.is_empty() { fail Refusal.no_name }
  verify_length(name, longest_name)

  key = unicode.name_key(name)
  if others.any(other => other.id != id and unicode.name_key(other.name) == key) {
    fail Refusal.name_taken(name)
  }

  name
}

// A flock keeps the spelling that its other trays have, so that its hatches are counted together.
pub fn tidy_label(id: Int, typed: Label, others: [Tray]) -> Label {
  (name, flock) = (unicode.trim(typed.name), unicode.trim(typed.flock))
  if name.is_empty() { fail Refusal.no_name }
  if flock.is_empty() { fail Refusal.no_flock }
  verify_length(name, longest_tray_name)
  verify_length(flock, longest_name)

  key = unicode.name_key(flock)
  kin = others.find_where(other => other.id != id and unicode.name_key(other.label.flock) == key)
  Label { ..typed, name, flock: kin.map(position => others[position].label.flock) else flock }
}

// A tray's name can be used again once it's empty.
pub fn verify_not_taken(tray: Tray, others: [Tray]) {
  if tray.progress.stage() == :finished { return }

  key = unicode.name_key(tray.label.name)
  is_taken = others.any(other => {
    other.id != tray.id
      and other.progress.stage() != :finished
      and unicode.name_key(other.label.name) == key
  })

  if is_taken { fail Refusal.name_taken(tray.label.name) }
}

fn verify_length(name: Str, limit: Int) {
  if name.char_count() > limit { fail Refusal.name_too_long(limit) }
}
