// How far each of an incubator's trays has drifted from its target. Plotting the gap, and not the
// loss, puts trays of every age on one scale.
import ../rules/hatchery { Batch }
import ../rules/moisture { Percent }
import ../rules/program { Comparison, Program }
import ./plot { DayAxis, Level, Plot }

data Trace { key id: Int, name: Text, days: List<Comparison> }

fn Trace.end(self) -> Comparison { @days[@days.size - 1] }

fn traces_of(plan: Program, batches: [Batch]) -> List<Trace> {
  batches
    .map(batch => Trace {
      id: batch.id,
      name: batch.label.name,
      days: plot.daily(plan, batch.tray),
    })
    .filter(line => line.days.size > 1)
}

// The scale reaches a whole point, with room for a name beyond the furthest line.
fn area_for(plan: Program, traces: [Trace]) -> Plot {
  days = traces.flat_map(line => line.days)
  furthest = max(days.map(day => day.gap().units.abs()).max() else 0, plan.tolerance.units)
  reach = Percent.units((furthest + 8).ceil_div(10) * 10)
  last_day = max(days.map(day => day.day).max() else 0, plan.transfer_day)
  Plot { last_day, low: -reach, high: reach }
}

// Where names would overlap, the tray that's furthest off keeps its own.
fn with_room_for_names(area: Plot, traces: [Trace]) -> List<Trace> {
  var named = List<Trace>()
  for line in traces.sorted_by(line => -line.end().gap().units.abs()) {
    if not named.any(other => are_close(area, line.end(), other.end())) { named.push(line) }
  }

  named
}

fn are_close(area: Plot, a: Comparison, b: Comparison) -> Bool {
  (area.x(a.day) - area.x(b.day)).abs() < 36.0 and (area.y(a.gap()) - area.y(b.gap())).abs() < 15.0
}

pub view DriftChart(plan: Program, batches: [Batch], highlighted: Int?) {
  live traces = traces_of(plan, batches)
  live area = area_for(plan, @traces)
  live has_highlight = @traces.any(line => highlighted == line.id)
  live in_front = @traces.filter(line => not @has_highlight or highlighted == line.id)

  <svg
    class="chart"
    viewBox="0 0 420 240"
    role="img"
    aria-label="Each tray's distance from its target, by day"
  >
    <rect
      class="band"
      x={plot.left}
      y={@area.y(plan.tolerance)}
      width={plot.right - plot.left}
      height={@area.y(-plan.tolerance) - @area.y(plan.tolerance)}
    />
    <DayAxis area={@area}/>
    <Level area={@area} percent={@area.high} label="+{@area.high}%"/>
    <Level area={@area} percent={0.0} label="Target"/>
    <Level area={@area} percent={@area.low} label="−{@area.high}%"/>
    <line class="target" x1={plot.left} x2={plot.right} y1={@area.y(0.0)} y2={@area.y(0.0)}/>
    <text data-standing="dry" x={plot.left + 7.0} y={plot.top + 17.0}>"↑ Losing too much"</text>
    <text data-standing="wet" x={plot.left + 7.0} y={plot.bottom - 9.0}>"↓ Losing too little"</text>
    for line in @traces {
      <g class.faded={not @in_front.has(line)} data-standing={line.end().standing}>
        <polyline
          class="trace"
          points={line.days.map(day => @area.point(day.day, day.gap())).join(" ")}
        />
        <circle class="dot" cx={@area.x(line.end().day)} cy={@area.y(line.end().gap())} r="5"/>
      </g>
    }
    for line in with_room_for_names(@area, @in_front) { <Name area={@area} line={line}/> }
  </svg>
}

view Name(area: Plot, line: Trace) {
  live end = line.end()
  live fits_beside = area.x(@end.day) + 8.0 * F64(line.name.char_count()) < plot.right

  <text
    class="name"
    data-standing={@end.standing}
    x={area.x(@end.day)}
    y={area.y(@end.gap())}
    dx="9"
    dy={if @fits_beside { 4 } else if @end.gap() < 0.0 { 20 } else { -11 }}
    text-anchor={if @fits_beside { "start" } else { "end" }}
  >
    {line.name}
  </text>
}
