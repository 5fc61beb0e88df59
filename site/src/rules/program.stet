// The hatchery's program: how much the eggs should lose, and what's done on which day.
import ./moisture { Percent, Reading }

pub type Day = Int where 1 <= it <= 60, "Enter a day from 1 to 60."
pub type TargetLoss = Percent where 1.0 <= it <= 25.0, "Enter a percentage from 1 to 25."
pub type Tolerance = Percent where 0.1 <= it <= 5.0, "Enter a number from 0.1 to 5."

// Eggs should dry at a steady rate, and have lost `target` by the day of their transfer.
pub data Program {
  target: TargetLoss,
  tolerance: Tolerance,
  weigh_every: Day,
  candling_days: List<Day>,
  transfer_day: Day,
  hatch_day: Day,
}

pub const common_duck = Program {
  target: 12.5,
  tolerance: 0.8,
  weigh_every: 3,
  candling_days: [7, 14, 25],
  transfer_day: 25,
  hatch_day: 28,
}

pub fn Program.is_in_order(self) -> Bool {
  claim result
    == (@hatch_day > @transfer_day and every later, day in @candling_days {
      day <= @transfer_day and every earlier in 0..later { @candling_days[earlier] < day }
    })

  @transfer_day < @hatch_day
    and @candling_days.all(day => day <= @transfer_day)
    and every i in 1..@candling_days.size { @candling_days[i - 1] < @candling_days[i] }
}

// This is rounded to a tenth of a percent, as a loss is.
pub fn Program.target_on(self, day: Int) -> Percent {
  claim 2 * (result.units * @transfer_day - @target.units * day).abs() <= @transfer_day

  Percent.units((2 * @target.units * day + @transfer_day).floor_div(2 * @transfer_day))
}

// Eggs are `dry` if they've lost too much, and `wet` if they've lost too little.
pub type Standing = dry | on_target | wet

pub data Comparison {
  day: Int,
  loss: Percent,
  target: Percent,
  standing: Standing,
  unweighed_eggs: Int,
}

pub fn Comparison.gap(self) -> Percent { @loss - @target }

pub fn Comparison.is_estimate(self) -> Bool { @unweighed_eggs > 0 }

// A reading is compared with the target for its own day, however long ago that was.
pub fn Program.compare(self, reading: Reading) -> Comparison {
  claim result.loss == reading.loss() and result.target == @target_on(reading.weighing.day)
  claim result.unweighed_eggs == reading.unweighed_eggs
  claim (result.standing == :dry) == (result.loss > result.target + @tolerance)
  claim (result.standing == :wet) == (result.loss < result.target - @tolerance)

  @compare_loss(reading.day(), reading.loss(), reading.unweighed_eggs)
}

pub fn Program.compare_loss(self, day: Int, loss: Percent, unweighed_eggs: Int) -> Comparison {
  target = @target_on(day)
  standing: Standing = if loss - target > @tolerance {
    :dry
  } else if target - loss > @tolerance {
    :wet
  } else {
    :on_target
  }

  Comparison { day, loss, target, standing, unweighed_eggs }
}
