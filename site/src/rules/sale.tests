import ./helpers { kiln_without, lower_to, pass_minutes, pull_all }

fn lift_all(edit kiln: Kiln) {
  for i in 0..kiln.wares.size {
    if kiln.can_lift(i) { kiln.lift(i) }
  }
}

// The first firing, cooled gently and uncovered, with 19 minutes to spare.
fn patient_kiln() -> Kiln {
  var kiln = Kiln(:first_light)
  for courses in reverse 4..=8 {
    lower_to(edit kiln, courses)
    pass_minutes(edit kiln, 20)
  }

  pass_minutes(edit kiln, 1)
  kiln
}

test "a flawless unloading earns every price, a bonus and three stars" {
  var kiln = patient_kiln()
  lift_all(edit kiln)
  expect sell(kiln)
    == Sale { pots: 12 + 16 + 26, early_bonus: 9, breakage: 0, total: 63, stars: Star.all }
}

test "a fallen brick costs two coins and a star" {
  var kiln = patient_kiln()
  pull_all(edit kiln, [(3, 1)])
  lift_all(edit kiln)
  expect sell(kiln)
    == Sale { pots: 54, early_bonus: 9, breakage: 2, total: 61, stars: [:emptied, :unharmed] }
}

test "a pot that's left behind earns nothing, and there's no bonus and no star" {
  var kiln = patient_kiln()
  kiln.lift(1)
  expect sell(kiln) == Sale { pots: 16, early_bonus: 0, breakage: 0, total: 16, stars: [] }
}

test "a crazed pot sells for half, and a cracked one for nothing" {
  var kiln = Kiln(:first_light)
  pass_minutes(edit kiln, 25)
  lower_to(edit kiln, 0)
  pass_minutes(edit kiln, 95)
  lift_all(edit kiln)
  expect kiln.wares.map(ware => ware.pot.condition) == [:whole, :crazed, :cracked]
  expect sell(kiln)
    == Sale { pots: 12 + 8, early_bonus: 0, breakage: 0, total: 20, stars: [:emptied, :tidy] }
}

test "breakage never leaves the potter in debt" {
  var kiln = kiln_without(:first_light, [(3, 1)])
  expect sell(kiln) == Sale { pots: 0, early_bonus: 0, breakage: 2, total: 0, stars: [] }
}
