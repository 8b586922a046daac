// Three ways of playing, which check that each firing can be won, and can't be won carelessly.
import ./firings { Firing }
import ./game { Game }
import ./helpers { is_resting }
import ./kiln { Kiln }

type Style = careful | top_down | reckless

fn wants_to_press(game: Game, style: Style) -> Bool {
  brick = match game.target() {
    :brick(index) => index
    :pot(index) => return game.kiln.can_lift(index)
    :gap(_) | :nothing => return false
  }

  slot = game.kiln.wall.bricks[brick].slot
  is_on_top = not game.kiln.wall.bricks.any(it => it.fate == :standing and it.slot.rests_on(slot))
  match style {
    :reckless => true
    :top_down => is_on_top
    :careful => {
      is_needed = game.kiln.wares.any(ware => ware.is_behind(slot))
      if not (is_on_top or is_needed or slot.course == 0) { return false }
      forecast = game.kiln.forecast(brick)
      forecast.falling.is_empty() and forecast.shocked.is_empty()
    }
  }
}

// The player is no quicker than a person, and presses only where the hand has come to rest.
fn play(firing: Firing, style: Style, seed: Int) -> Kiln {
  var game = Game(firing, seed), was_resting = false
  while game.kiln.ending() is none {
    _ = game.advance(100.0)
    if is_resting(game) and not was_resting and wants_to_press(game, style) { _ = game.press() }
    was_resting = is_resting(game)
  }

  game.kiln
}

fn is_flawless(kiln: Kiln) -> Bool {
  kiln.wall.tally().fallen == 0 and kiln.wares.all(it => it.is_out and it.pot.condition == :whole)
}

fn flawless_of(games: Int, firing: Firing, style: Style) -> Int {
  List.filled_by(games, seed => play(firing, style, seed)).count(is_flawless)
}

test "a player who heeds the forecast usually brings every pot out whole" {
  expect flawless_of(10, each(Firing.all), :careful) >= 7
}

test "a player who heeds the forecast never harms a pot or drops a brick" (
  firing: Firing,
  seed: u32,
) {
  kiln = play(firing, :careful, seed)
  expect kiln.wall.tally().fallen == 0 and kiln.wares.all(ware => ware.pot.condition == :whole)
}

test "working down from the top without a thought wins only the first firing" {
  firing = each(Firing.all)

  // Overslept is won about one time in seven, which ten games are too few to tell from three in
  // ten.
  wins = flawless_of(40, firing, :top_down)
  expect if firing == :first_light { wins >= 28 } else { wins <= 12 }
}

test "pulling every brick never wins" { expect flawless_of(10, each(Firing.all), :reckless) == 0 }
