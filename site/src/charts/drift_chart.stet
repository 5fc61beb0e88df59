// How far each of an incubator's trays has drifted from its target. Plotting the gap, and not the
// loss, puts trays of every age on one scale.
import ../rules/moisture { Percent }
import ../rules/program { Comparison, Program }
import ../rules/tray { Tray }
import ./plot { DayAxis, Level, Plot }

data Trace { key id: Int, name: Text, days: List<Comparison> }

fn Trace.end(self) -> Comparison { @days[@days.size - 1] }

fn traces_of(plan: Program, trays: [Tray]) -> List<Trace> {
  trays
    .map(tray => Trace {
      id: tray.id,
      name: tray.label.name,
      days: plot.daily(plan, tray.progress),
    })
    .filter(line => line.days.size > 1)
}

// The scale reaches a whole point, with room for a name beyond the furthest line.
fn area_for(plan: Program, traces: [Trace]) -> Plot {
  days = traces.flat_map(line => line.days)
  furthest = max(days.map(day => day.gap().units.abs()).max() else 0, plan.tolerance.units)
  reach = Percent.units((furthest + 8).ceil_div(10) * 10)
  last_day = max(days.map(day => day.day).max() else 0, plan.transfer_day)
  Plot { last_day, low: -reach, high: reach }
}

// These allow for a phone, where the text is largest.
const line_height = 20.0
const caption_width = 160.0
const upper_caption = plot.top + 17.0
const lower_caption = plot.bottom - 9.0

// The font isn't known here, so each of these errs on the wide side.
table width_of(letter: Char) -> F64 {
  'M' or 'W' or 'm' or 'w'      => 17.0
  'a'..='z' or '0'..='9' or ' ' => 11.0
  'A'..='Z'                     => 13.0
  else                          => 19.0
}

// A tray's name, and the room that it may take. `y` is its baseline.
data Tag { line: Trace, left: F64, right: F64, y: F64, is_after_dot: Bool }

// A name is level with its dot, since a batch's dots are in a column. But it stays inside the plot,
// away from the axes' labels, and clear of the two captions.
fn tag_for(area: Plot, line: Trace) -> Tag {
  dot = area.x(line.end().day)
  var width = 0.0
  for letter in line.name.chars { width += width_of(letter) }

  is_after_dot = dot + width <= plot.right
  left = if is_after_dot { dot + 9.0 } else { max(dot - 9.0 - width, plot.left) }
  margin = if left < plot.left + caption_width { line_height } else { 0.0 }
  y = min(max(area.y(line.end().gap()) + 4.0, upper_caption + margin), lower_caption - margin)
  Tag { line, left, right: left + width, y, is_after_dot }
}

// Where names would overlap, the tray that's furthest off keeps its own.
fn tags_with_room(area: Plot, traces: [Trace]) -> List<Tag> {
  var tags = List<Tag>()
  for line in traces.sorted_by(line => -line.end().gap().units.abs()) {
    tag = tag_for(area, line)
    if not tags.any(other => do_overlap(tag, other)) { tags.push(tag) }
  }

  tags
}

fn do_overlap(a: Tag, b: Tag) -> Bool {
  a.left < b.right and b.left < a.right and (a.y - b.y).abs() < line_height
}

pub view DriftChart(plan: Program, trays: [Tray], highlighted: Int?) {
  live traces = traces_of(plan, trays)
  live area = area_for(plan, @traces)
  live has_highlight = @traces.any(line => highlighted == line.id)
  live in_front = @traces.filter(line => not @has_highlight or highlighted == line.id)

  <svg
    class="chart"
    viewBox="0 0 420 240"
    role="img"
    aria-label="Each tray's distance from its target, by day"
  >
    <rect
      class="band"
      x={plot.left}
      y={@area.y(plan.tolerance)}
      width={plot.right - plot.left}
      height={@area.y(-plan.tolerance) - @area.y(plan.tolerance)}
    />
    <DayAxis area={@area}/>
    <Level area={@area} percent={@area.high} label="+{@area.high}%"/>
    <Level area={@area} percent={0.0} label="Target"/>
    <Level area={@area} percent={@area.low} label="−{@area.high}%"/>
    <line class="target" x1={plot.left} x2={plot.right} y1={@area.y(0.0)} y2={@area.y(0.0)}/>
    <text data-standing="dry" x={plot.left + 7.0} y={upper_caption}>"↑ Losing too much"</text>
    <text data-standing="wet" x={plot.left + 7.0} y={lower_caption}>"↓ Losing too little"</text>
    for line in @traces {
      <g class.faded={not @in_front.has(line)} data-standing={line.end().standing}>
        <polyline
          class="trace"
          points={line.days.map(day => @area.point(day.day, day.gap())).join(" ")}
        />
        <circle class="dot" cx={@area.x(line.end().day)} cy={@area.y(line.end().gap())} r="5"/>
      </g>
    }
    for tag in tags_with_room(@area, @in_front) key tag.line.id { <Name tag={tag}/> }
  </svg>
}

view Name(tag: Tag) {
  <text
    class="name"
    data-standing={tag.line.end().standing}
    x={if tag.is_after_dot { tag.left } else { tag.right }}
    y={tag.y}
    text-anchor={if tag.is_after_dot { "start" } else { "end" }}
  >
    {tag.line.name}
  </text>
}
