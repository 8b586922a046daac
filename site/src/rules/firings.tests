import ./geometry { area_of }
import ./wall { Wall }

test "every pot is wholly behind the door, with a name and a place of its own" {
  pieces = each(Firing.all).pieces()
  for i, one in pieces {
    area = one.area()
    expect Wall().bricks.sum(it => area_of(it.slot).overlap(area)) == area.width * area.height
    expect pieces[..i].all(
      other => other.area().overlap(area) == 0.0 and other.title() != one.title()
    )
  }
}

expect Firing.first_light.next() == some(:kitchen_ware)
expect Firing.great_fair.next() is none
