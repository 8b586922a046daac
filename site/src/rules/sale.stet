// What an unloading comes to at market.
import ./kiln { Kiln, Ware }

pub const cost_per_fallen_brick = 2
const minutes_per_bonus_coin = 2

pub type Star = emptied | unharmed | tidy

pub data Sale {
  pots: Int,
  // For reaching the market early with every pot.
  early_bonus: Int,
  breakage: Int,
  total: Int,
  stars: List<Star>,
}

pub fn price_of(ware: Ware) -> Int {
  claim 0 <= result <= ware.piece.form.price
  claim (result == ware.piece.form.price) == (ware.is_out and ware.pot.condition == :whole)
  claim (result == 0) == (not ware.is_out or ware.pot.condition == :cracked)
  claim if ware.is_out and ware.pot.condition == :crazed { 2 * result == ware.piece.form.price }

  if not ware.is_out { return 0 }
  match ware.pot.condition {
    :whole => ware.piece.form.price
    :crazed => ware.piece.form.price / 2
    :cracked => 0
  }
}

pub fn sell(kiln: Kiln) -> Sale {
  spec is_empty = every ware in kiln.wares { ware.is_out }
  spec is_unharmed = every ware in kiln.wares { ware.pot.condition == :whole }
  spec fell = kiln.wall.bricks.count(brick => brick.fate == :fallen)
  claim result.total >= 0
  claim result.total == max(0, result.pots + result.early_bonus - result.breakage)
  claim result.pots == kiln.wares.sum(price_of) and result.breakage == 2 * fell
  claim result.early_bonus == if is_empty { kiln.minutes_left() / 2 } else { 0 }
  claim result.stars.has(:emptied) == is_empty
  claim result.stars.has(:unharmed) == (is_empty and is_unharmed)
  claim result.stars.has(:tidy) == (is_empty and fell == 0)
  claim result.stars.size == Star.all.count(star => result.stars.has(star))

  is_emptied = kiln.wares.all(ware => ware.is_out)
  fallen = kiln.wall.tally().fallen
  pots = kiln.wares.sum(price_of)
  early_bonus = if is_emptied { kiln.minutes_left() / minutes_per_bonus_coin } else { 0 }
  breakage = fallen * cost_per_fallen_brick

  // Every star needs an empty kiln, or leaving the door shut would earn two of them.
  stars = Star.all.filter(star => {
    is_emptied and match star {
      :emptied => true
      :unharmed => kiln.wares.all(ware => ware.pot.condition == :whole)
      :tidy => fallen == 0
    }
  })

  Sale { pots, early_bonus, breakage, total: max(0, pots + early_bonus - breakage), stars }
}
