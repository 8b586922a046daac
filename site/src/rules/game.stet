// The game itself: a hand that wanders over a kiln, and one button.
import ./firings { Firing, Piece }
import ./geometry { Point, area_of }
import ./hand { Hand, Lure }
import ./kiln { Forecast, Kiln, Ware, has_only_waited, waits_add_up }
import ./pot { Condition, ticks_per_minute }
import ./wall { Slot }

const tick_ms = 1000.0 / F64(ticks_per_minute)

// Hurrying runs the clock this many times as fast.
pub const hurry_factor = 4

const first_stop = Point { x: 5.0, y: 10.5 }

// What a press would act on. A brick hides any pot that's behind it, and only the marked gap
// counts.
pub type Target = brick(Int) | gap(Int) | pot(Int) | nothing

// Something that the player should see or hear.
pub type Event =
  | pulled(brick: Int)
  | fell(brick: Int)
  | put_back(brick: Int)
  | lifted(ware: Int)
  | too_hot(ware: Int)
  | hemmed_in(ware: Int)
  | missed
  | warned(ware: Int)
  | eased(ware: Int)
  | harmed(ware: Int, condition: Condition)
  | cooled(ware: Int)
  | marked
  | unmarked

pub type Game {
  pub readonly kiln: Kiln,
  pub readonly hand: Hand,
  // This follows from the kiln. It's kept because it's slow to find, and is read in every frame. So
  // `press` and `advance` each find it once, after changing the kiln, and the claim below sees that
  // they do.
  pub readonly marked_gap: Int?,
  pub readonly is_hurrying: Bool = false,
  unspent_ms: F64 = 0.0,
  // The place where a press has pulled a brick or put it back, until the hand leaves it.
  just_worked: Slot? = none,
  // Whether the latest news of the mark is that there is one.
  has_told_of_mark: Bool = false,
}
  claim @marked_gap == @kiln.marked_gap()
  // No time is saved up, to be spent in a rush later.
  claim if @unspent_ms >= 100.0 { @kiln.ending() is not none }

pub fn Game.new(firing: Firing, seed: Int) -> Game {
  claim not result.is_hurrying

  kiln = Kiln(firing)
  Game { hand: Hand(first_stop, seed, lures_in(kiln)), marked_gap: kiln.marked_gap(), kiln }
}

// The hand is drawn most to a pot that's ready, but it may stop at any brick, however unwise.
fn lures_in(kiln: Kiln) -> List<Lure> {
  standing = kiln.wall.bricks.filter(brick => brick.fate == :standing).map(brick => brick.slot)
  var lures = standing.map(slot => {
    Lure { place: area_of(slot).middle(), appeal: appeal(slot, standing, kiln) }
  })

  for i, ware in kiln.wares {
    if ware.is_out or kiln.bricks_in_front(i) > 0 { continue }
    lures.push(Lure {
      place: ware.piece.area().middle(),
      appeal: if kiln.can_lift(i) { 150.0 } else { 0.5 },
    })
  }

  lures
}

fn appeal(slot: Slot, standing: [Slot], kiln: Kiln) -> F64 {
  is_on_top = not standing.any(upper => upper.rests_on(slot))
  is_in_the_way = kiln.wares.any(ware => ware.is_behind(slot))
  (if is_on_top { 10.0 } else { 1.0 }) * (if is_in_the_way { 3.0 } else { 1.0 })
}

spec fn is_beneath(slot: Slot, place: Point) -> Bool {
  F64(slot.left) <= place.x < F64(slot.right)
    and F64(slot.course) <= place.y < F64(slot.course) + 1.0
}

spec fn is_over(piece: Piece, place: Point) -> Bool {
  F64(piece.left) <= place.x < F64(piece.left) + F64(piece.form.width)
    and F64(piece.shelf.course) <= place.y < F64(piece.shelf.course) + F64(piece.form.height)
}

// The brick or the pot that's beneath the hand.
fn Game.beneath_hand(self) -> Target {
  claim result is not :gap(_)

  spec bricks = @kiln.wall.bricks
  claim if result is :brick(i) {
    @kiln.wall.is_standing(i) and is_beneath(bricks[i].slot, @hand.position())
  } else {
    every brick in bricks {
      brick.fate != :standing or not is_beneath(brick.slot, @hand.position())
    }
  }

  // Through a gap it finds a pot just if there's one inside at that place.
  spec wares = @kiln.wares
  claim if result is :pot(i) {
    0 <= i < wares.size and not wares[i].is_out and is_over(wares[i].piece, @hand.position())
  }

  claim if result == :nothing {
    every ware in wares { ware.is_out or not is_over(ware.piece, @hand.position()) }
  }

  place = @hand.position()
  brick = @kiln.wall.bricks.find_where(it => it.fate == :standing and area_of(it.slot).has(place))
  if brick is some(index) { return :brick(index) }
  ware = @kiln.wares.find_where(it => not it.is_out and it.piece.area().has(place))
  if ware is some(index) { :pot(index) } else { :nothing }
}

pub fn Game.target(self) -> Target {
  spec beneath = @beneath_hand()
  spec is_fresh = @just_worked is none
  spec comes_first = beneath is :brick(_) or (beneath is :pot(i) and @kiln.can_lift(i))
  claim if is_fresh
      and not comes_first
      and @kiln.marked_gap() is some(gap)
      and is_beneath(@kiln.wall.bricks[gap].slot, @hand.position()) {
    result == :gap(gap)
  } else if not is_fresh and beneath is :brick(_) {
    result == :nothing
  } else {
    result == beneath
  }

  found = @beneath_hand()
  match found {
    :brick(_) => if @just_worked is none { found } else { :nothing }
    :pot(index) if @kiln.can_lift(index) => found
    else => if @gap_in_reach() is some(gap) { :gap(gap) } else { found }
  }
}

fn Game.gap_in_reach(self) -> Int? {
  if @just_worked is not none { return none }
  gap = try @marked_gap
  if area_of(@kiln.wall.bricks[gap].slot).has(@hand.position()) { gap } else { none }
}

// What a press would do to the wall and the pots.
pub fn Game.forecast(self) -> Forecast {
  claim if @target() is :brick(i) {
    result == @kiln.forecast(i)
  } else {
    result.falling.is_empty() and result.shocked.is_empty()
  }

  if @target() is :brick(index) {
    @kiln.forecast(index)
  } else {
    Forecast { falling: [], shocked: [] }
  }
}

pub fn Game.press(edit self) -> List<Event> {
  // A press removes the brick beneath the hand or puts it back. It does nothing else to the wall,
  // and nothing at all once the game has ended.
  spec was = old self
  claim @kiln.wall
    == if was.kiln.ending() is none and was.target() is :brick(i) {
      was.kiln.wall.without(i)
    } else if was.kiln.ending() is none and was.target() is :gap(i) {
      was.kiln.wall.with_back(i)
    } else {
      was.kiln.wall
    }

  claim @kiln.wall.bricks.size == was.kiln.wall.bricks.size
  claim @kiln.bricks_put_back
    == was.kiln.bricks_put_back + if was.target() is :gap(_) { 1 } else { 0 }

  // A double tap can't undo itself: once a press has changed the wall, no other does so until the
  // hand has left that place.
  claim if was.just_worked is not none { @kiln.wall == was.kiln.wall }
  claim if @kiln.wall == was.kiln.wall {
    @just_worked == was.just_worked
  } else {
    @just_worked is some(slot) and is_beneath(slot, @hand.position())
  }

  // It lifts the pot beneath the hand if that's ready, and no other. It harms none, and takes no
  // time.
  claim @kiln.wares.size == was.kiln.wares.size and @kiln.ticks_left == was.kiln.ticks_left
  claim every i, ware in was.kiln.wares {
    is_lifted = was.kiln.ending() is none and was.target() == :pot(i) and was.kiln.can_lift(i)
    @kiln.wares[i] == Ware { ..ware, is_out: ware.is_out or is_lifted }
  }

  claim @kiln.firing == was.kiln.firing

  if @kiln.ending() is not none { return [] }
  target = copy @target()
  var events = List<Event>()
  match target {
    :brick(index) => {
      before = copy @kiln.wall
      @kiln.pull(index)
      @just_worked = before.bricks[index].slot
      events.push(:pulled(index))
      for fallen in @kiln.wall.fallen_since(before) { events.push(:fell(fallen)) }
    }
    :gap(index) => {
      @kiln.put_back(index)
      @just_worked = @kiln.wall.bricks[index].slot
      events.push(:put_back(index))
    }
    :pot(index) if @kiln.can_lift(index) => {
      @kiln.lift(index)
      events.push(:lifted(index))
    }
    :pot(index) if @kiln.bricks_in_front(index) > 0 => return [:hemmed_in(index)]
    :pot(index) => return [:too_hot(index)]
    :nothing => return [:missed]
  }

  @marked_gap = @kiln.marked_gap()
  if target is :gap(_) {
    // That the mark has gone is no news now, but another one is.
    @has_told_of_mark = false
    events.append(@news_of_mark())
  }

  events
}

spec fn still_beneath(worked: Slot?, place: Point) -> Slot? {
  if worked is some(slot) and is_beneath(slot, place) { worked } else { none }
}

// Moves the hand and leaves the kiln as it is, for before the clock starts.
pub fn Game.wander(edit self, ms: F64) {
  claim identical(@kiln, old @kiln)
  claim @just_worked == still_beneath(old @just_worked, @hand.position())

  @hand.advance(ms)
  if @hand.is_restless() {
    marked = @marked_gap.map(gap => area_of(@kiln.wall.bricks[gap].slot).middle())
    @hand.move_on(lures_in(@kiln), marked)
  }

  if @just_worked is some(slot) and not area_of(slot).has(@hand.position()) { @just_worked = none }
}

pub fn Game.toggle_hurry(edit self) {
  // It pulls no brick, puts none back and lifts no pot.
  claim identical(self, Game { ..old self, is_hurrying: not old @is_hurrying })

  @is_hurrying = not @is_hurrying
}

pub fn Game.is_running_fast(self) -> Bool {
  spec is_warning_owed = any ware in @kiln.wares {
    not ware.is_out and ware.pot.condition != :cracked and 1 <= ware.pot.warned_ticks <= 30
  }

  claim result == (@is_hurrying and @kiln.ending() is none and not is_warning_owed)

  @is_hurrying and @kiln.ending() is none and not @kiln.has_new_warning()
}

// Unlike `ms <= limit`, this is true of NaN, which the prover can't rule out in a time that comes
// from the browser. NaN buys no tick, so the claims about brief frames hold for it too.
spec fn is_at_most(ms: F64, limit: F64) -> Bool { not (ms > limit) }

// Whether a frame took no more than a tenth of a second.
pub spec fn is_brief(ms: F64) -> Bool { is_at_most(ms, 100.0) }

pub fn Game.advance(edit self, ms: F64) -> List<Event> {
  // Hurried or not, the kiln is only left to cool, and not even that once the game has ended.
  spec was = old self
  claim has_only_waited(was.kiln, @kiln) and @is_hurrying == was.is_hurrying
  claim if was.kiln.ending() is none {
    @just_worked == still_beneath(was.just_worked, @hand.position())
  } else {
    identical(@kiln, was.kiln)
  }

  // A brief frame is at most two ticks, or eight while the clock runs fast.
  claim if is_brief(ms) {
    was.kiln.ticks_left - @kiln.ticks_left <= if was.is_running_fast() { 8 } else { 2 }
  }

  // Either way, any pot that it harms had been warning for all but the last of its 30 ticks when
  // the frame before was drawn.
  claim every i, ware in was.kiln.wares {
    if is_brief(ms) and @kiln.wares[i].pot.condition != ware.pot.condition {
      ware.pot.is_warning() and ware.pot.warned_ticks >= 29
    }
  }

  // Nor does hurrying use up a warning, even in the frame where that begins.
  claim every i, ware in was.kiln.wares {
    if is_brief(ms) and ware.pot.warned_ticks < 29 and @kiln.wares[i].pot.is_warning() {
      @kiln.wares[i].pot.warned_ticks <= ware.pot.warned_ticks + 2
    }
  }

  if @kiln.ending() is not none { return [] }
  @wander(ms)
  ticks_left = copy @kiln.ticks_left
  rounds = if @is_running_fast() { hurry_factor } else { 1 }
  var events = List<Event>()

  // To hurry, the clock is given the same time several times over, until a warning begins.
  for round in 0..rounds {
    spec ticks = was.kiln.ticks_left - @kiln.ticks_left

    invariant if round == 0 { ticks == 0 } else { not @kiln.has_new_warning() }
    invariant if is_brief(ms) { ticks <= 2 * round }

    spec before = @kiln
    events.append(run_clock(edit @kiln, edit @unspent_ms, ms))
    proof waits_add_up(was.kiln, before, @kiln)
    if @kiln.has_new_warning() { break }
  }

  if @kiln.ticks_left < ticks_left {
    @marked_gap = @kiln.marked_gap()

    // This waits for a tick, so as to come with the pot's warning and not be cut short by it.
    events.append(@news_of_mark())
  }

  events
}

// Spends `ms` on ticks at the usual pace, and keeps what's left over for the next time.
fn run_clock(edit kiln: Kiln, edit unspent_ms: F64, ms: F64) -> List<Event> {
  proved require if unspent_ms >= 100.0 { kiln.ending() is not none }
  claim if unspent_ms >= 100.0 { kiln.ending() is not none }
  claim has_only_waited(old kiln, kiln)
  claim if is_brief(ms) { old kiln.ticks_left - kiln.ticks_left <= 2 }

  if kiln.ending() is not none { return [] }
  unspent_ms += ms
  var events = List<Event>()
  while unspent_ms >= tick_ms and kiln.ending() is none {
    spec ticks = old kiln.ticks_left - kiln.ticks_left

    // Less than a tick's 100 ms was left over, and a brief frame adds at most 100 more.
    invariant if is_brief(ms) {
      (ticks == 0 and is_at_most(unspent_ms, 200.0))
        or (ticks == 1 and is_at_most(unspent_ms, 100.0))
        or (ticks == 2 and is_at_most(unspent_ms, 0.0))
    }

    spec before = kiln
    unspent_ms -= tick_ms
    events.append(tick(edit kiln))
    proof waits_add_up(old kiln, before, kiln)
  }

  events
}

fn Game.news_of_mark(edit self) -> List<Event> {
  claim identical(self, Game { ..old self, has_told_of_mark: @has_told_of_mark })

  is_marked = @marked_gap is not none
  if is_marked == @has_told_of_mark { return [] }
  @has_told_of_mark = is_marked
  if is_marked { [:marked] } else { [:unmarked] }
}

// Passes one tick, and tells what it did to the pots.
fn tick(edit kiln: Kiln) -> List<Event> {
  before = kiln.wares.map(ware => ware.pot)
  kiln.tick()
  var events = List<Event>()
  for i, was in before {
    now = kiln.wares[i].pot
    if now.is_warning() and not was.is_warning() { events.push(:warned(i)) }
    if was.is_warning() and now.strain == 0 { events.push(:eased(i)) }
    if now.condition != was.condition { events.push(:harmed(i, now.condition)) }
    if now.is_cool() and not was.is_cool() { events.push(:cooled(i)) }
  }

  events
}
