// One unloading: the wall, the pots behind it and the time that's left.
import ./draft { Draft, draft_through }
import ./firings { Firing, Piece }
import ./geometry { area_of }
import ./pot { Exposure, Pot, cooled_for, is_too_fast, pace, ticks_add_up, ticks_per_minute }
import ./wall { Slot, Wall, is_supported }

// This many fallen bricks block the doorway, which ends the unloading.
pub const collapse_at = 10

// This many bricks can be put back in an unloading.
pub const most_put_back = 3

pub type Ending = emptied | market | collapse

pub data Ware { piece: Piece, pot: Pot, is_out: Bool = false }

pub fn Ware.is_behind(self, slot: Slot) -> Bool {
  not @is_out and area_of(slot).overlap(@piece.area()) > 0.0
}

fn Ware.can_be_harmed(self) -> Bool { not @is_out and @pot.condition != :cracked }

// Whether a change of air would take this pot over its limit, or further over it. Paces are
// rounded, so it's the exposures that tell whether things have got worse.
fn Ware.is_shocked(self, from: Exposure, to: Exposure) -> Bool {
  @can_be_harmed() and to > from and @pot.is_over_limit_in(to)
}

pub type Kiln {
  pub readonly firing: Firing,
  pub readonly wall: Wall,
  pub readonly wares: List<Ware>,
  pub readonly ticks_left: Int,
  // Every pull so far, in order. A brick that went back and was pulled again is here twice.
  pub readonly pulls: List<Int> = [],
  pub readonly bricks_put_back: Int = 0,
  // These follow from the wall. They're kept because they change seldom and are read often.
  pub readonly draft: Draft,
  exposures: List<Exposure>,
}
  claim every ware in @wares {
    if ware.is_out { ware.pot.is_cool() }
  }
  // Each pot is as thick as its label says.
  claim every ware in @wares { ware.pot.thickness == ware.piece.thickness }
  // No more than three bricks go back, and none leaves the stack without being counted.
  claim 0 <= @bricks_put_back <= 3
  claim @wall.bricks.count(brick => brick.fate == :removed) == @pulls.size - @bricks_put_back
  claim every i, brick in @wall.bricks { brick.fate != :removed or @pulls.has(i) }
  // What's kept is never out of date, and each exposure is that of its own pot's place.
  claim identical(@draft, draft_through(@wall))
  claim @exposures.size == @wares.size
  claim every i, ware in @wares { @exposures[i] == @draft.exposure(ware.piece.area()) }

pub fn Kiln.new(firing: Firing) -> Kiln {
  claim result.firing == firing and result.ticks_left == firing.minutes * 10
  claim result.wares.map(ware => ware.piece) == firing.pieces()
  claim every ware in result.wares {
    not ware.is_out and ware.pot.heat == firing.heat and ware.pot.condition == :whole
  }

  claim every brick in result.wall.bricks { brick.fate == :standing }
  claim result.put_backs_left() == 3

  wall = Wall()
  draft = draft_through(wall)
  wares = firing.pieces().map(piece => Ware { piece, pot: Pot(piece.thickness, firing.heat) })
  ticks_left = firing.minutes * ticks_per_minute
  Kiln { firing, ticks_left, exposures: exposures_in(draft, wares), wall, wares, draft }
}

fn exposures_in(draft: Draft, wares: [Ware]) -> List<Exposure> {
  wares.map(ware => draft.exposure(ware.piece.area()))
}

pub fn Kiln.ending(self) -> Ending? {
  spec is_empty = every ware in @wares { ware.is_out }
  spec has_collapsed = @wall.bricks.count(brick => brick.fate == :fallen) >= 10
  claim (result == some(:emptied)) == is_empty
  claim (result == some(:collapse)) == (has_collapsed and not is_empty)
  claim (result is none) == (not is_empty and not has_collapsed and @ticks_left > 0)

  if @wares.all(ware => ware.is_out) { return :emptied }
  if @wall.tally().fallen >= collapse_at { return :collapse }
  if @ticks_left <= 0 { return :market }
  none
}

// A minute that has begun still counts, as it does on the clock.
pub fn Kiln.minutes_left(self) -> Int {
  claim 10 * (result - 1) < @ticks_left <= 10 * result

  @ticks_left.ceil_div(ticks_per_minute)
}

// The heat that this pot will lose in the next tick.
pub fn Kiln.loss(self, index: Int) -> Int {
  require 0 <= index < @wares.size
  claim result == @wares[index].pot.loss(draft_through(@wall).exposure(@wares[index].piece.area()))

  @wares[index].pot.loss(@exposures[index])
}

pub fn Kiln.pace(self, index: Int) -> Int {
  require 0 <= index < @wares.size
  claim (result > 100) == is_too_fast(@wares[index].piece.thickness, @loss(index))

  pace(@wares[index].pot.thickness, @loss(index))
}

pub fn Kiln.is_cooling_too_fast(self, index: Int) -> Bool {
  @wares[index].pot.is_over_limit_in(@exposures[index])
}

// A pot that's lifted out keeps its strain, but has nothing left to be warned of.
pub fn Kiln.has_new_warning(self) -> Bool {
  @wares.any(ware => not ware.is_out and ware.pot.is_newly_warning())
}

pub fn Kiln.bricks_in_front(self, index: Int) -> Int {
  @wall.bricks.count(brick => brick.fate == :standing and @wares[index].is_behind(brick.slot))
}

pub fn Kiln.can_lift(self, index: Int) -> Bool {
  require 0 <= index < @wares.size
  spec is_uncovered = every brick in @wall.bricks {
    brick.fate != :standing or not @wares[index].is_behind(brick.slot)
  }

  claim result == (not @wares[index].is_out and @wares[index].pot.degrees() <= 200 and is_uncovered)

  ware = @wares[index]
  not ware.is_out and ware.pot.is_cool() and @bricks_in_front(index) == 0
}

pub fn Kiln.pull(edit self, brick: Int) {
  require @wall.is_standing(brick)
  claim @wall == old @wall.without(brick)
  claim @firing == old @firing and @ticks_left == old @ticks_left

  claim @pulls == old @pulls + [brick] and @bricks_put_back == old @bricks_put_back

  // A falling brick never touches a pot.
  claim @wares == old @wares

  @wall.pull(brick)
  @pulls.push(brick)
  @draft = draft_through(@wall)
  @exposures = exposures_in(@draft, @wares)
}

pub fn Kiln.put_backs_left(self) -> Int { most_put_back - @bricks_put_back }

// The air that reaches a pot through a wall, and whether that's more than the pot can bear.
spec fn air_on(ware: Ware, wall: Wall) -> Exposure {
  draft_through(wall).exposure(ware.piece.area())
}

spec fn is_over_limit(ware: Ware, wall: Wall) -> Bool {
  is_too_fast(ware.piece.thickness, ware.pot.loss(air_on(ware, wall)))
}

spec fn is_at_stake(ware: Ware) -> Bool { not ware.is_out and ware.pot.condition != :cracked }

spec fn is_eased(ware: Ware, now: Wall, then: Wall) -> Bool {
  is_at_stake(ware) and is_over_limit(ware, now) and air_on(ware, then) < air_on(ware, now)
}

spec fn is_worsened(ware: Ware, now: Wall, then: Wall) -> Bool {
  is_at_stake(ware) and is_over_limit(ware, then) and air_on(ware, then) > air_on(ware, now)
}

// Whether closing this gap would ease a pot that's cooling too fast, and shock none.
fn Kiln.would_help(self, gap: Int) -> Bool {
  claim result
    == (0 <= gap < @wall.bricks.size
      and @wall.bricks[gap].fate == :removed
      and is_supported(@wall.bricks[gap].slot, @wall.bricks)
      and any ware in @wares { is_eased(ware, @wall, @wall.with_back(gap)) }
      and every ware in @wares { not is_worsened(ware, @wall, @wall.with_back(gap)) })

  if not @wall.can_put_back(gap) { return false }
  var eases_a_pot = false
  for i, then in exposures_in(draft_through(@wall.with_back(gap)), @wares) {
    invariant eases_a_pot == any j in 0..i { is_eased(@wares[j], @wall, @wall.with_back(gap)) }
    invariant every j in 0..i { not is_worsened(@wares[j], @wall, @wall.with_back(gap)) }

    now = @exposures[i]
    if @wares[i].is_shocked(from: now, to: then) { return false }

    // Closing the gap eases just the pots that opening it again would shock.
    if @wares[i].is_shocked(from: then, to: now) { eases_a_pot = true }
  }

  eases_a_pot
}

// The one gap whose brick may be put back now.
pub fn Kiln.marked_gap(self) -> Int? {
  claim (result is none)
    == (@bricks_put_back == 3
      or @ending() is not none
      or every gap in 0..@wall.bricks.size { not @would_help(gap) })

  // It helps, and no gap whose brick was pulled since does.
  claim if result is some(gap) {
    @would_help(gap) and any at in 0..@pulls.size {
      @pulls[at] == gap and every later in at + 1..@pulls.size { not @would_help(@pulls[later]) }
    }
  }

  if @put_backs_left() == 0 or @ending() is not none { return none }

  // Trying a gap means working out a whole draft, and most of the time no pot needs it.
  for i, ware in @wares {
    if ware.can_be_harmed() and @is_cooling_too_fast(i) {
      return @pulls.last_where(gap => @would_help(gap))
    }
  }

  none
}

pub fn Kiln.put_back(edit self, gap: Int) {
  proved require @marked_gap() == some(gap)
  claim @wall == old @wall.with_back(gap) and @bricks_put_back == old @bricks_put_back + 1
  claim @wares == old @wares and @pulls == old @pulls
  claim @firing == old @firing and @ticks_left == old @ticks_left

  // It takes no uncracked pot over its limit, and brings no more air to one that stays over it.
  claim every ware in @wares {
    if is_at_stake(ware) and is_over_limit(ware, @wall) {
      is_over_limit(ware, old @wall) and air_on(ware, @wall) <= air_on(ware, old @wall)
    }
  }

  @wall.put_back(gap)
  @bricks_put_back += 1
  @draft = draft_through(@wall)
  @exposures = exposures_in(@draft, @wares)
}

pub fn Kiln.lift(edit self, index: Int) {
  proved require 0 <= index < @wares.size and @can_lift(index)
  claim @wall == old @wall and @wares.size == old @wares.size and @wares[index].is_out
  claim every i, was in old @wares {
    @wares[i] == Ware { ..was, is_out: was.is_out or i == index }
  }

  claim @firing == old @firing and @ticks_left == old @ticks_left and @pulls == old @pulls

  @wares[index].is_out = true
}

// Time lifts no pot, mends none and warms none, and leaves one that's out just as it is.
spec fn has_only_aged(was: Ware, now: Ware) -> Bool {
  now.piece == was.piece
    and now.is_out == was.is_out
    and now.pot.heat <= was.pot.heat
    and Int(now.pot.condition) >= Int(was.pot.condition)
    and (now.pot == was.pot or not was.is_out)
}

// Whether `now` is what `was` comes to if it's left alone for a while, which may be no time at all.
pub spec fn has_only_waited(was: Kiln, now: Kiln) -> Bool {
  ticks = was.ticks_left - now.ticks_left
  (ticks > 0 or identical(now, was))
    and now.firing == was.firing
    and now.wall == was.wall
    and now.bricks_put_back == was.bricks_put_back
    and now.wares.size == was.wares.size
    and every i, ware in was.wares {
      pot = now.wares[i].pot
      has_only_aged(ware, now.wares[i])
        // A pot's fate follows from the wall and the clock alone.
        and (ware.is_out or pot == cooled_for(ware.pot, air_on(ware, was.wall), ticks))
        // Its warning runs no faster than the clock, and harm comes only after 30 ticks of that.
        and pot.warned_ticks <= ware.pot.warned_ticks + ticks
        and (pot.condition == ware.pot.condition or ware.pot.warned_ticks + ticks > 30)
    }
}

// Two waits in a row are one longer wait.
pub proof fn waits_add_up(first: Kiln, second: Kiln, third: Kiln) {
  require has_only_waited(first, second) and has_only_waited(second, third)

  claim has_only_waited(first, third)

  prove every i, ware in first.wares {
    ware.is_out
      or third.wares[i].pot
        == cooled_for(ware.pot, air_on(ware, first.wall), first.ticks_left - third.ticks_left)
  } by {
    ticks_add_up(
      ware.pot,
      air_on(ware, first.wall),
      first.ticks_left - second.ticks_left,
      second.ticks_left - third.ticks_left,
    )
  }
}

pub fn Kiln.tick(edit self) {
  claim has_only_waited(old self, self)
  claim @ticks_left == old @ticks_left - 1 and @pulls == old @pulls

  // Each pot inside is cooled once, by the air that reaches its own place through this wall.
  claim every i, was in old @wares {
    exposure = @draft.exposure(was.piece.area())
    @wares[i] == if was.is_out { was } else { Ware { ..was, pot: was.pot.cooled(exposure) } }
  }

  // No pot is harmed out of the blue, or once it's out of the kiln.
  claim every i in 0..@wares.size {
    was = (old @wares)[i]
    if @wares[i].pot.condition != was.pot.condition {
      not was.is_out and was.pot.is_warning() and was.pot.warned_ticks >= 30
    }
  }

  @ticks_left -= 1
  for i in 0..@wares.size {
    if not @wares[i].is_out { @wares[i].pot.cool(@exposures[i]) }
  }
}

// What would come of pulling a brick now: the bricks that would fall, and the pots that would be
// taken over their limit, or further over it.
pub data Forecast { falling: List<Int>, shocked: List<Int> }

pub fn Kiln.forecast(self, brick: Int) -> Forecast {
  require @wall.is_standing(brick)
  spec then = @wall.without(brick)

  // It names just the bricks that the pull brings down.
  claim every i in 0..@wall.bricks.size {
    result.falling.has(i) == (@wall.bricks[i].fate == :standing and then.bricks[i].fate == :fallen)
  }

  // No pull is called safe if it leaves a pot over its limit, with any more air on it than before.
  // No other pull raises an alarm, and nor does a pot that's out or cracked.
  claim every i, ware in @wares { result.shocked.has(i) == is_worsened(ware, @wall, then) }

  wall = @wall.without(brick)
  exposures = exposures_in(draft_through(wall), @wares)
  var shocked = List<Int>()
  for i, ware in @wares {
    invariant every j in 0..@wares.size {
      shocked.has(j) == (j < i and @wares[j].is_shocked(from: @exposures[j], to: exposures[j]))
    }

    if ware.is_shocked(from: @exposures[i], to: exposures[i]) { shocked.push(i) }
  }

  Forecast { falling: wall.fallen_since(@wall), shocked }
}
