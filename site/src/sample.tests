import ./rules/advice { advise }
import ./rules/examples { day }

test "the sample shows a conflict, a change and a steady incubator" {
  log = hatchery_on(day(0))
  verdicts = log.incubators.map(incubator => advise(log, incubator).verdict)
  expect verdicts == [:conflict, :less_humidity, :hold]

  moves = advice.ways_out(log, log.incubators[0])
  expect moves.map(move => move.to.name) == ["Incubator B"]
}

test "the sample has one job of each kind for today" {
  due = schedule.jobs(hatchery_on(day(0)), day(0)).filter(job => job.date <= day(0))
  expect due.map(job => job.work) == [:weigh, :candle, :transfer, :hatch]
}
