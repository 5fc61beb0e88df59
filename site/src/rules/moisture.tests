// Follows 100 eggs of 70 g through weighings of (day, grams, eggs), and returns the last loss.
fn loss_after(weighings: [(Int, Grams, EggCount)]) -> Percent? {
  var reading = Reading { weighing: Weighing { day: 0, grams: 7000, eggs: 100 }, kept: whole }
  for (day, grams, eggs) in weighings { reading = try reading.next(Weighing { day, grams, eggs }) }

  reading.loss()
}

test "loss is a share of the first weight" {
  expect loss_after([]) == 0.0
  expect loss_after([(4, 6860, 100), (10, 6650, 100)]) == 5.0
  expect loss_after([(1, 7014, 100)]) == -0.2
}

test "taking out average eggs isn't a loss" {
  expect loss_after([(7, 3500, 50)]) == 0.0
  expect loss_after([(7, 3325, 50)]) == 5.0
}

test "taking out heavy eggs isn't a loss, if the tray is weighed with and without them" {
  // These ten weigh 85 g each. The average alone would now say that 7.9% had been lost.
  expect loss_after([(10, 6650, 100), (10, 5800, 90)]) == 5.0

  // The rest then lose another 2% of their weight, and 0.95 × 0.98 is 0.931.
  expect loss_after([(10, 6650, 100), (10, 5800, 90), (14, 5684, 90)]) == 6.9
}

test "a weight with a digit too few or too many is refused" {
  expect loss_after([(4, 686, 100)]) is none
  expect loss_after([(4, 68_600, 100)]) is none
}
