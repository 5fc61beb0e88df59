// What the two line charts share: a tray's age runs across, and a percentage runs up.
import ../rules/moisture { Percent }
import ../rules/program { Comparison, Program }
import ../rules/progress { Progress }

// These are the edges of the plotted area, in a drawing of 420 by 240.
pub const left = 46.0
pub const right = 406.0
pub const top = 10.0
pub const bottom = 210.0

pub data Plot { last_day: Int, low: Percent, high: Percent }

pub fn Plot.x(self, day: Int) -> F64 { between(left, right, day, @last_day) }

pub fn Plot.y(self, percent: Percent) -> F64 {
  between(bottom, top, (percent - @low).units, (@high - @low).units)
}

pub fn Plot.point(self, day: Int, percent: Percent) -> Text { "{@x(day)},{@y(percent)}" }

fn between(from: F64, to: F64, part: Int, whole: Int) -> F64 {
  ((from + (to - from) * F64(part) / F64(whole)) * 10.0).round() / 10.0
}

// A tray's last reading of each day, beginning with the day that it was set.
pub fn daily(plan: Program, progress: Progress) -> List<Comparison> {
  Map.of(progress.points, point => (point.reading.day(), plan.compare(point.reading))).values()
}

pub view DayAxis(area: Plot) {
  live step = 5 * area.last_day.ceil_div(35)

  for i in 0..=area.last_day / @step {
    day = i * @step
    <line class="grid-line" x1={area.x(day)} x2={area.x(day)} y1={top} y2={bottom}/>
    <text x={area.x(day)} y={bottom + 20.0} text-anchor="middle">
      if day == 0 { "Day 0" } else { "{day}" }
    </text>
  }
}

pub view Level(area: Plot, percent: Percent, label: Str) {
  <line class="grid-line" x1={left} x2={right} y1={area.y(percent)} y2={area.y(percent)}/>
  <text class="level" x={left - 7.0} y={area.y(percent)} dy="4" text-anchor="end">{label}</text>
}
