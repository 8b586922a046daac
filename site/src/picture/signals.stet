// The colors that tell the player something. The panel's words have theirs in style.css.
import ../rules/pot { Condition }
import ./paint { Color, rgb }

// The hand's route, and a brick that's safe to pull.
pub const chalk = rgb(0xfffaeb)

// A pull that would risk a pot, and the pot that it would risk.
pub const caution = rgb(0xffd23f)

// A pull that would bring bricks down, and a pot that's under strain.
pub const danger = rgb(0xff4d5e)

// The tint of the bricks that would come down.
pub const falling = rgb(0xff3c46)

// The gap whose brick can go back.
pub const marked = rgb(0xd78cff)

// A pot that's cool enough to hold, and one that a press found too hot.
pub const cool = rgb(0x8ff0c0)
pub const hot = rgb(0xffb347)

// Words that are neither good news nor bad.
pub const plain = rgb(0xf6e7d0)

pub table of_condition(condition: Condition) -> Color {
  :whole   => cool
  :crazed  => caution
  :cracked => rgb(0xff7b86)
}
