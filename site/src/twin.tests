// Helpers that play one game twice, frame for frame: on the page, and by the rules alone. A test
// then knows what the page ought to be showing. It has to say `with Seeds = KnownSeed {}`.
import test_tabs { BrowserTab, TestColor, wait }
import ./rules/firings { Firing }
import ./rules/game { Game }
import ./rules/geometry { Point }
import ./rules/helpers { is_resting }
import ./driving { open_game }
import ./pixels { color_at }
import ./seeds { Seeds }

const seed = 7

pub data KnownSeed {}

pub KnownSeed is Seeds {
  fn draw(self) -> Int { seed }
}

pub data Twin { tab: BrowserTab, game: Game }

// Opens the page, and starts the clock.
pub fn Twin.new(firing: Firing) -> Twin {
  tab = open_game()
  tab.resize(1000, 700)
  tab.click(firing.title)
  tab.press("space")
  Twin { tab, game: Game(firing, seed) }
}

pub fn Twin.pass_frames(edit self, count: Int) {
  for _ in 0..count { _ = @game.advance(100.0) }
  wait(100ms * count)
}

// Passes frames until the game is as wanted. The page catches up at the end, since one long wait is
// much quicker than many short ones.
pub fn Twin.pass_until(edit self, is_wanted: fn(Game) -> Bool) {
  var count = 0
  while not is_wanted(@game) {
    if @game.kiln.ending() is not none { panic("the game ended first") }
    _ = @game.advance(100.0)
    count += 1
  }

  wait(100ms * count)
}

pub fn Twin.press(edit self) {
  @tab.press("space")
  _ = @game.press()
}

pub fn Twin.color_near(self, place: Point, dx: F64 = 0.0, dy: F64 = 0.0) -> TestColor {
  color_at(@tab, place.x + dx, place.y + dy)
}

// A hasty player looks on for a minute. Then they lift what they can, and pull any brick that won't
// bring others down, whatever it does to the pots.
fn would_press_hastily(game: Game) -> Bool {
  if not is_resting(game) or game.kiln.minutes_left() == game.kiln.firing.minutes { return false }
  match game.target() {
    :brick(_) => game.forecast().falling.is_empty()
    :pot(index) => game.kiln.can_lift(index)
    :gap(_) | :nothing => false
  }
}

// Whether the hand rests on a yellow brick whose pull would take a pot well over its limit.
pub fn is_on_a_rash_brick(game: Game) -> Bool {
  :brick(brick) = game.target() else return false
  if not is_resting(game) or not game.forecast().falling.is_empty() { return false }
  var kiln = copy game.kiln
  kiln.pull(brick)
  game.forecast().shocked.any(ware => kiln.pace(ware) > 150)
}

// Opens the top of the wall, and then makes such a pull, which leaves the hand on the marked gap.
pub fn Twin.pull_rashly(edit self) {
  if @game.kiln.pulls.is_empty() { @press() }
  @pass_until(is_on_a_rash_brick)
  @press()
}

pub fn Twin.pass_until_offered(edit self) {
  @pass_until(game => is_resting(game) and game.target() is :gap(_))
}

pub fn Twin.play_hastily_until(edit self, is_wanted: fn(Game) -> Bool) {
  while not is_wanted(@game) {
    if would_press_hastily(@game) {
      @press()
    } else {
      @pass_until(game => is_wanted(game) or would_press_hastily(game))
    }
  }
}
