import ./rules/firings { Firing }
import ./rules/game { Game, game_at }
import ./rules/helpers { counts, kiln_without, lower_to, nth_brick, pass_minutes, pull_all }

expect clock_time(165) == "5:15"
expect clock_time(59) == "7:01"
expect clock_time(0) == "8:00"

test "a pot's status follows it from the sealed kiln to the bench" {
  var kiln = Kiln(:first_light)

  // The 7 mm teapot loses 680° * 90 / 19,000 in a minute, and can bear 120° / 7.
  expect ware_status(kiln, 2) == "Losing 3° a minute, can bear 17°"
  pull_all(edit kiln, [(11, 3), (1, 4)])
  pass_minutes(edit kiln, 1)
  expect ware_status(kiln, 2) == "Cooling too fast!"
  while kiln.pace(2) > 100 { kiln.tick() }
  expect ware_status(kiln, 2) == "Strained, but easing"
  pass_minutes(edit kiln, 60)
  expect ware_status(kiln, 2) == "Cool, behind 4 bricks"
  lower_to(edit kiln, 4)
  expect ware_status(kiln, 2) == "Ready to lift out"
  expect press_label(kiln, :pot(2), Forecast { falling: [], shocked: [] }) == "Lift out the teapot"
  kiln.lift(2)
  expect ware_status(kiln, 2) == "On the bench"
}

test "a cracked pot's status says nothing of what it can bear" {
  crock = 0
  var kiln = kiln_without(:top_heavy, [(11, 1), (1, 3)])
  expect kiln.pace(crock) == 219
  pass_minutes(edit kiln, 7)
  pot = kiln.wares[crock].pot
  expect pot.condition == :cracked and pot.degrees() == 760 and not pot.is_warning()
  expect ware_status(kiln, crock) == "Losing 18° a minute"
}

test "a pot that cools behind one brick is announced, but can't be lifted" {
  bowl = 0
  var game = game_at(kiln_without(:first_light, [(9, 2), (9, 3), (8, 3)]), 0.0, 0.0)
  expect counts(game.kiln) == (63, 3, 1)
  _ = game.advance(44_000.0)
  expect ware_status(game.kiln, bowl) == "Losing 5° a minute, can bear 40°"
  news = game.advance(1000.0).filter_map(event => announcement(game.kiln, event))
  expect ware_status(game.kiln, bowl) == "Cool, behind 1 brick" and not game.kiln.can_lift(bowl)
  expect news == ["Celadon bowl is cool enough to hold."]
}

fn label_at(kiln: Kiln, course: Int, nth: Int) -> Text {
  brick = nth_brick(course, nth)
  press_label(kiln, :brick(brick), kiln.forecast(brick))
}

test "the button warns of what a pull would do" {
  var kiln = kiln_without(:kitchen_ware, [(11, 1)])
  expect label_at(kiln, 11, 4) == "Pull the brick"
  expect label_at(kiln, 1, 2) == "Pull, and risk 2 pots"
  expect label_at(kiln, 1, 6) == "Pull, and 1 will fall"
}

expect announcement(Kiln(:first_light), :harmed(1, :crazed)) == "Cobalt jug has crazed."
expect announcement(Kiln(:first_light), :lifted(0)) == "Celadon bowl came out whole."
expect announcement(Kiln(:first_light), :missed) is none

// All that a screen reader is given to say, in a game whose player lets each warning pass and then
// carries on pulling. They may also put a brick back when they can.
fn news_of(firing: Firing, seed: Int, puts_back: Bool = false) -> List<Text> {
  var game = Game(firing, seed), news = List<Text>()
  while game.kiln.ending() is none {
    var events = game.advance(1000.0)
    is_calm = not game.kiln.wares.any(ware => not ware.is_out and ware.pot.is_warning())
    wants_to_press = if game.target() is :gap(_) {
      puts_back
    } else {
      is_calm and game.forecast().falling.is_empty()
    }

    if wants_to_press { events.append(game.press()) }
    news.append(events.filter_map(event => announcement(game.kiln, event)))
  }

  news
}

test "a pot's second warning is news, even if nothing else has happened since its first" {
  warning = "Honey teapot is cooling too fast."
  news = news_of(:first_light, 8).filter(it => it.starts_with("Honey teapot"))

  // A screen reader speaks only when the words change.
  expect news[..3] == [warning, "Honey teapot is no longer strained.", warning]
}

test "no piece of news is in the same words as the one before" (
  firing: Firing,
  seed: u32,
  puts_back: Bool,
) {
  news = news_of(firing, seed, puts_back: puts_back)
  for i in 1..news.size { expect news[i] != news[i - 1] }
}
