fn cooled(take pot: Pot, exposure: Exposure, ticks: Int) -> Pot {
  for _ in 0..ticks { pot.cool(exposure) }
  pot
}

expect safe_degrees_per_minute(4) == 30
expect safe_degrees_per_minute(12) == 10

// A 10 mm pot can lose 1.2 degrees in a tick.
expect pace(10, 600) == 50
expect pace(10, 1200) == 100
expect pace(10, 1201) == 101

test "a pot loses heat in proportion to how much hotter it is than the air" {
  expect cooled(Pot(8, 820 * degree), 200, 1).heat == 819_200
  expect cooled(Pot(8, 420 * degree), 200, 1).heat == 419_600
  expect cooled(Pot(8, air_heat), most_exposure, 1).heat == air_heat
}

test "one draft leaves a thin pot whole, crazes a thicker one and cracks the thickest" {
  expect cooled(Pot(3, 900 * degree), 520, 600).condition == :whole
  expect cooled(Pot(6, 900 * degree), 520, 600).condition == :whole
  expect cooled(Pot(7, 900 * degree), 520, 600).condition == :crazed
  expect cooled(Pot(12, 900 * degree), 520, 600).condition == :cracked
}

test "a draft that would crack a hot pot is harmless once it has cooled" {
  expect cooled(Pot(12, 300 * degree), 520, 600).condition == :whole
}

test "the worst draft warns for three seconds, and then takes three more to crack a pot" {
  pot = Pot(16, 1000 * degree)
  expect not pot.is_warning() and cooled(pot, most_exposure, 1).is_warning()
  conditions = [30, 31, 59, 60].map(ticks => cooled(pot, most_exposure, ticks).condition)
  expect conditions == [:whole, :crazed, :crazed, :cracked]
}

test "a warning passes without harm if the draft is eased in time" {
  strained = cooled(Pot(16, 1000 * degree), most_exposure, 30)
  eased = cooled(strained, 0, 60)
  expect not eased.is_warning() and eased.condition == :whole
}

test "a pot can be held at 200 degrees, and never reads 200 before that" {
  expect Pot(5, 200_000).is_cool() and Pot(5, 200_000).degrees() == 200
  expect not Pot(5, 200_001).is_cool() and Pot(5, 200_001).degrees() == 201
}
