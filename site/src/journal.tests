test "only a press restarts the time since the last press" {
  var journal = Journal {}
  expect journal.seconds_since_press() is none
  journal.now_ms = 500.0
  journal.record([:pulled(3), :fell(9)])
  journal.now_ms = 2000.0
  journal.record([:warned(0)])
  expect journal.seconds_since_press() == some(1.5)
}
