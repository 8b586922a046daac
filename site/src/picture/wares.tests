import test_tabs
import ../rules/pot { Condition }
import ../pixels { is_color }
import ../seeds { Seeds }
import ../twin { KnownSeed, Twin }

with test_tabs, Seeds = KnownSeed {}

// Whether a pot's strain bar has this color at `share` of the way along it.
fn bar_has(twin: Twin, ware: Ware, share: F64, hex: Int) -> Bool {
  is_color(twin.color_near(foot_of(ware), dx: 1.6 * (share - 0.5), dy: 0.41), hex)
}

// The bar's dark frame reaches a little past its end.
fn has_bar(twin: Twin, ware: Ware) -> Bool { bar_has(twin, ware, 1.02, 0x1c1216) }

// A pixel is a sixtieth of the bar. Those at its start and at its notch are blends of two colors.
fn is_blended(share: F64) -> Bool { share < 0.02 or (share - 0.5).abs() < 0.03 }

fn is_filled_to(twin: Twin, ware: Ware, share: F64) -> Bool {
  (before, after) = (share - 0.02, share + 0.02)
  (is_blended(before) or bar_has(twin, ware, before, 0xff4d5e))
    and (is_blended(after) or bar_has(twin, ware, after, 0x1c1216))
}

fn has_notch_halfway(twin: Twin, ware: Ware) -> Bool {
  twin.color_near(foot_of(ware), dy: 0.41).g > 150
}

test "a strained pot's bar fills to the notch as it crazes, and to the end as it cracks" {
  set_time_limit(120s)
  var twin = Twin(:kitchen_ware), harms = Set<Condition>()
  twin.play_hastily_until(game => game.kiln.wares.count(ware => ware.pot.is_warning()) >= 3)
  twin.pass_frames(1)
  while not harms.has(:cracked) {
    var next = copy twin.game
    _ = next.advance(100.0)
    for i, ware in twin.game.kiln.wares {
      expect has_bar(twin, ware) == ware.pot.is_warning()
      if ware.pot.is_warning() {
        expect has_notch_halfway(twin, ware)
          and is_filled_to(twin, ware, F64(ware.pot.strain) / 1200.0)
      }

      // In the last frame before it's harmed, the bar has all but reached the mark.
      harm = next.kiln.wares[i].pot.condition
      if harm != ware.pot.condition {
        expect bar_has(twin, ware, if harm == :crazed { 0.46 } else { 0.96 }, 0xff4d5e)
        harms.add(harm)
      }
    }

    twin.pass_frames(1)
  }

  expect harms.has(:crazed)
}
