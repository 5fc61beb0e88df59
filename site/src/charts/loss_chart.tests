import ../rules/examples { progress_at }

type Age = Int where 0 <= it <= 40
type Tenths = Int where -50 <= it <= 400

test "the chart has room for the whole target and every weighing" (age: Age, loss: Tenths) {
  plan = program.common_duck
  area = area_for(plan, plot.daily(plan, progress_at(age, loss)))
  drawn: [(Int, Percent)] = [(0, 0.0), (plan.transfer_day, plan.target), (age, Percent.units(loss))]
  for (day, percent) in drawn {
    expect plot.left <= area.x(day) <= plot.right and plot.top <= area.y(percent) <= plot.bottom
  }
}
