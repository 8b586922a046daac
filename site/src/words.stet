// What the panel says about the game.
import ./rules/game { Event, Target }
import ./rules/kiln { Forecast, Kiln }
import ./rules/pot { degree, safe_degrees_per_minute, ticks_per_minute }

const market_minute = 8 * 60

pub fn clock_time(minutes_to_market: Int) -> Text {
  minute = market_minute - minutes_to_market
  "{minute / 60}:{(minute % 60).zero_pad(2)}"
}

pub fn ware_status(kiln: Kiln, index: Int) -> Text {
  ware = kiln.wares[index]
  if ware.is_out { return "On the bench" }
  if ware.pot.is_warning() {
    if kiln.is_cooling_too_fast(index) { return "Cooling too fast!" }
    return "Strained, but easing"
  }

  if kiln.can_lift(index) { return "Ready to lift out" }
  if ware.pot.is_cool() {
    return "Cool, behind {kiln.bricks_in_front(index).with_noun("brick", "bricks")}"
  }

  losing = kiln.loss(index) * ticks_per_minute / degree
  if ware.pot.condition == :cracked { return "Losing {losing}° a minute" }
  "Losing {losing}° a minute, can bear {safe_degrees_per_minute(ware.pot.thickness)}°"
}

// What a press would do.
pub fn press_label(kiln: Kiln, target: Target, forecast: Forecast) -> Text {
  match target {
    :brick(_) if forecast.falling.size > 0 => "Pull, and {forecast.falling.size} will fall"
    :brick(_) if forecast.shocked.size > 0 =>
      "Pull, and risk {forecast.shocked.size.with_noun("pot", "pots")}"
    :brick(_) => "Pull the brick"
    :gap(_) => "Put the brick back"
    :pot(index) if kiln.can_lift(index) => "Lift out the {kiln.wares[index].piece.form.name}"
    :pot(_) | :nothing => "Wait for the hand"
  }
}

// What a screen reader says of an event, if it's worth saying.
pub fn announcement(kiln: Kiln, event: Event) -> Text? {
  (index, news) = match event {
    :warned(ware) => (ware, "is cooling too fast")
    :eased(ware) => (ware, "is no longer strained")
    :harmed(ware, condition) => (ware, "has {condition.name}")
    :cooled(ware) => (ware, "is cool enough to hold")
    :lifted(ware) => (ware, "came out {kiln.wares[ware].pot.condition.name}")
    :marked => return "A brick can be put back."
    :unmarked => return "No brick can be put back now."
    :put_back(_) => return "The brick is back in the wall. {kiln.put_backs_left().with_noun("put-back", "put-backs")} left."
    else => return none
  }

  "{kiln.wares[index].piece.title()} {news}."
}
