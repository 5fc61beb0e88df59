// One tray's moisture loss, beside the target.
import ../rules/moisture { Percent }
import ../rules/program { Comparison, Program }
import ../rules/progress { Progress }
import ./plot { DayAxis, Level, Plot }

// Grid lines are this many tenths of a percent apart.
const grid_step = 50

fn area_for(plan: Program, days: [Comparison]) -> Plot {
  losses = days.map(day => day.loss.units) + [0, plan.target.units + plan.tolerance.units]
  Plot {
    last_day: max(days.map(day => day.day).max() else 0, plan.transfer_day),
    low: Percent.units(losses.min() else 0),
    high: Percent.units((losses.max() else 0).ceil_div(grid_step) * grid_step),
  }
}

// The band's lower edge is cut off where it would go below the chart.
fn band(plan: Program, area: Plot) -> Text {
  end = plan.transfer_day
  var corners: List<Text> = [
    area.point(end, plan.target + plan.tolerance),
    area.point(0, plan.tolerance),
  ]
  for day in 0..=end {
    corners.push(area.point(day, max(plan.target_on(day) - plan.tolerance, area.low)))
  }

  corners.join(" ")
}

pub view LossChart(plan: Program, progress: Progress) {
  live days = plot.daily(plan, progress)
  live area = area_for(plan, @days)

  <svg
    class="chart"
    viewBox="0 0 420 240"
    role="img"
    aria-label="Weight lost per egg and its target, by day"
  >
    <polygon class="band" points={band(plan, @area)}/>
    <DayAxis area={@area}/>
    for tenths in 0..=@area.high.units by grid_step {
      <Level area={@area} percent={Percent.units(tenths)} label="{tenths / 10}%"/>
    }
    <polyline
      class="target"
      points="{@area.point(0, 0.0)} {@area.point(plan.transfer_day, plan.target)}"
    />
    <polyline class="trace" points={@days.map(day => @area.point(day.day, day.loss)).join(" ")}/>
    for day in @days key day.day {
      <circle
        class="dot"
        data-standing={day.standing}
        cx={@area.x(day.day)}
        cy={@area.y(day.loss)}
        r="4.5"
      />
    }
  </svg>
}
