// Words that several screens share.
import locale
import time { Date }
import ./rules/hatchery { Hatchery }
import ./rules/moisture { Percent }
import ./rules/program { Comparison }
import ./rules/progress { Progress }
import ./rules/tray { Tray }

pub const assumed_average =
  "Without both weights, the removed eggs are taken to have been of average weight."

pub fn short_date(date: Date) -> Text { locale.date(date, :month_and_day) }

pub fn egg_count(count: Int) -> Text { count.with_noun("egg", "eggs") }

pub fn tray_count(count: Int) -> Text { count.with_noun("tray", "trays") }

pub fn grams(weight: Int) -> Text { "{weight.with_commas()} g" }

pub fn percent(value: Percent?) -> Text { value.map(known => "{known}%") else "–" }

// This follows a loss wherever its figure is written.
pub fn estimate_mark(found: Comparison?) -> Text {
  if found?.is_estimate() == true { " (estimate)" } else { "" }
}

pub fn last_weight(progress: Progress) -> Text {
  weighing = progress.latest().weighing
  weight = grams(weighing.grams + progress.entries.setting.tare)
  "It was {weight} on day {weighing.day}, with {egg_count(weighing.eggs)}."
}

pub fn tray_names(trays: [Tray]) -> Text {
  noun = if trays.size == 1 { "Tray" } else { "Trays" }
  "{noun} {locale.list(trays.map(tray => tray.label.name))}"
}

pub fn whereabouts(log: Hatchery, tray: Tray) -> Text {
  match tray.progress.stage() {
    :incubating =>
      log.incubator(tray.label.incubator)?.name else panic("Hatchery's claim rules this out")
    :in_hatcher => "Hatcher"
    :finished => "Finished"
  }
}

// Says whose field it is in a sheet, for someone who can't see that.
pub fn label_in_row(label: Str, row: Str?) -> Text? { "{label} for {try row}" }
