// A pot's heat, and the damage that cooling does to it.
//
// Time passes in ticks. Ten ticks are a minute on the game's clock, which is a second of real time.
// Heat is in thousandths of a degree, so that the arithmetic is exact.

pub const ticks_per_minute = 10
pub const degree = 1000
pub const air_heat = 20 * degree
pub const handling_heat = 200 * degree

// A pot one millimeter thick can lose this much heat in a tick, and one twice as thick half of it.
const safe_loss_at_one_mm = 12 * degree

pub const crazing_strain = 600
pub const cracking_strain = 1200
const most_strain_per_tick = 20
const relief_per_tick = 10

// No pot can craze until it has warned for this long.
const least_warning_ticks = crazing_strain / most_strain_per_tick

pub type Millimeters = Int where 2 <= it <= 16
pub type Heat = Int where air_heat <= it <= 1300 * degree
pub type Strain = Int where 0 <= it <= cracking_strain

// How much moving air reaches a pot.
pub const most_exposure = 2000
pub type Exposure = Int where 0 <= it <= most_exposure

pub type Condition = whole | crazed | cracked

pub type Pot {
  pub readonly thickness: Millimeters,
  pub readonly heat: Heat,
  pub readonly strain: Strain = 0,
  pub readonly condition: Condition = :whole,
  // How long the present warning has been showing.
  pub readonly warned_ticks: Int = 0,
}
  claim @strain <= @warned_ticks * most_strain_per_tick
  claim (@warned_ticks == 0) == (@strain == 0)
  // Strain costs heat, so no warning lasts long enough to overflow its count.
  claim @warned_ticks + @strain <= (most_strain_per_tick + 1) * (1300 * degree - @heat)
  // No pot is whole once its strain is past halfway, or uncracked once it's at the end.
  claim if 2 * @strain > cracking_strain { @condition != :whole }
  claim if @strain == cracking_strain { @condition == :cracked }

pub fn Pot.new(thickness: Millimeters, heat: Heat) -> Pot {
  claim result.thickness == thickness and result.heat == heat
  claim result.condition == :whole and result.strain == 0

  Pot { thickness, heat }
}

pub fn Pot.degrees(self) -> Int { @heat.ceil_div(degree) }

pub fn Pot.is_cool(self) -> Bool {
  claim result == (@degrees() <= 200)

  @heat <= handling_heat
}

// A cracked pot has nothing left to be warned of.
pub fn Pot.is_warning(self) -> Bool {
  // The ticks that are counted as warned are just those in which the warning is up.
  claim result == (@warned_ticks > 0 and @condition != :cracked)

  @strain > 0 and @condition != :cracked
}

// Whether the pot is still owed some of the three seconds of warning that come before any harm.
pub fn Pot.is_newly_warning(self) -> Bool { @is_warning() and @warned_ticks <= least_warning_ticks }

// The heat that the pot would lose in the next tick. A thick pot holds on to its heat longer.
pub fn Pot.loss(self, exposure: Exposure) -> Int {
  claim 0 <= result <= @heat - air_heat

  (@heat - air_heat) * exposure / ((@thickness + 12) * 10_000)
}

// More air never cools a pot more slowly, and a hot one cools even behind a sealed door.
pub proof fn air_cools(pot: Pot, less: Exposure, more: Exposure) {
  require less <= more

  claim pot.loss(less) <= pot.loss(more)
  claim if less >= 90 and pot.degrees() > 200 { pot.loss(less) > 0 }
}

// A pot can bear to lose 120° a minute, divided by its thickness in millimeters. The figures are
// written out, so that the claims don't take their limit from the code that they judge.
pub spec fn is_too_fast(thickness: Int, loss: Int) -> Bool { loss * 10 * thickness > 120 * 1000 }

// At the same heat and in the same draft, a thin pot is never strained while a thicker one is safe.
pub proof fn thick_pots_suffer_first(thin: Pot, thick: Pot, exposure: Exposure) {
  require thin.heat == thick.heat and thin.thickness <= thick.thickness

  claim if is_too_fast(thin.thickness, thin.loss(exposure)) {
    is_too_fast(thick.thickness, thick.loss(exposure))
  }
}

// A pot is at its limit when it loses all the heat that it can bear to.
const pace_at_limit = 100

// The pace of cooling, as a percentage of what a pot of this thickness can bear.
pub fn pace(thickness: Millimeters, loss: Int) -> Int {
  claim (result > 100) == is_too_fast(thickness, loss)

  (loss * thickness * pace_at_limit).ceil_div(safe_loss_at_one_mm)
}

pub fn Pot.is_over_limit_in(self, air: Exposure) -> Bool {
  claim result == is_too_fast(@thickness, @loss(air))

  pace(@thickness, @loss(air)) > pace_at_limit
}

pub fn safe_degrees_per_minute(thickness: Millimeters) -> Int {
  claim result == 120 / thickness

  safe_loss_at_one_mm * ticks_per_minute / (thickness * degree)
}

// However violent the draft, strain builds at a limited rate, so that the warning has time to show.
fn strain_change(percent: Int) -> Int {
  excess = percent - pace_at_limit
  if excess <= 0 { -relief_per_tick } else { min(2 + excess / 4, most_strain_per_tick) }
}

// Cools the pot for one tick.
pub fn Pot.cool(edit self, exposure: Exposure) {
  spec was = old self
  spec is_straining = is_too_fast(was.thickness, was.loss(exposure))
  claim @thickness == was.thickness and @heat == was.heat - was.loss(exposure)

  // Strain builds just when the pot cools faster than its own thickness allows, and otherwise
  // drains away.
  claim if is_straining {
    @strain > was.strain or @condition == :cracked
  } else {
    @strain < was.strain or @strain == 0
  }

  // Damage comes only from cooling too fast, and only after three seconds of unbroken warning.
  claim if @condition != was.condition {
    is_straining and was.is_warning() and was.warned_ticks >= 30
  }

  // It doesn't craze until its strain is past halfway, or crack until that's at the end.
  claim if @condition != was.condition {
    if @condition == :crazed { 2 * @strain > cracking_strain } else { @strain == cracking_strain }
  }

  claim @warned_ticks == 0 or @warned_ticks == was.warned_ticks + 1

  // A pot never mends, and it always crazes before it cracks.
  claim Int(was.condition) <= Int(@condition) <= Int(was.condition) + 1

  loss = @loss(exposure)
  @heat -= loss
  @strain = (@strain + strain_change(pace(@thickness, loss))).clamp(0, cracking_strain)
  @warned_ticks = if @strain > 0 { @warned_ticks + 1 } else { 0 }
  if @strain == cracking_strain {
    @condition = :cracked
  } else if @strain > crazing_strain and @condition == :whole {
    @condition = :crazed
  }
}

// The pot as it would be a tick later. Claims use this, since they can't call a method that edits.
pub fn Pot.cooled(self, exposure: Exposure) -> Pot {
  claim never panics

  var pot = copy self
  pot.cool(exposure)
  pot
}

// The pot as it would be after this many ticks in the same air.
pub spec fn cooled_for(pot: Pot, exposure: Exposure, ticks: Int) -> Pot {
  if ticks <= 0 { pot } else { cooled_for(pot, exposure, ticks - 1).cooled(exposure) }
}

// It makes no difference how those ticks are shared out among frames.
pub proof fn ticks_add_up(pot: Pot, exposure: Exposure, first: Int, then: Int) {
  require first >= 0 and then >= 0

  claim cooled_for(cooled_for(pot, exposure, first), exposure, then)
    == cooled_for(pot, exposure, first + then)

  if then > 0 { ticks_add_up(pot, exposure, first, then - 1) }
}
