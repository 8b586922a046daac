test "the best coins and the best stars are kept, even from different games" {
  var records = Records {}
  records.add(:overslept, 70, 1)
  records.add(:overslept, 60, 3)
  expect records.best(:overslept) == Best { coins: 70, stars: 3 }
  expect records.best(:first_light) == Best { coins: 0, stars: 0 }
}

test "the next firing to play is the first with no star" {
  var records = Records {}
  records.add(:first_light, 50, 1)
  records.add(:kitchen_ware, 20, 0)
  expect records.next_to_play() == :kitchen_ware
  for firing in Firing.all { records.add(firing, 1, 1) }
  expect records.next_to_play() == :great_fair
}
