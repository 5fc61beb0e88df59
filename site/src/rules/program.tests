import ./entries { Check }
import ./examples { day, progress_with }
import ./moisture { Grams }

fn standing_on_day_10(weight: Grams) -> Standing {
  common_duck.compare(progress_with([Check { date: day(10), before: weight }]).latest()).standing
}

test "the target rises steadily" {
  expect [0, 1, 10, 25].map(age => common_duck.target_on(age)) == [0.0, 0.5, 5.0, 12.5]
  expect Program { ..common_duck, target: 14.0 }.target_on(3) == 1.7
}

test "a loss at the very edge of the tolerance is on target" {
  expect standing_on_day_10(7087) == :dry        // 5.9%
  expect standing_on_day_10(7094) == :on_target  // 5.8%
  expect standing_on_day_10(7206) == :on_target  // 4.2%
  expect standing_on_day_10(7213) == :wet        // 4.1%
}
