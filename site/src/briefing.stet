// What the panel shows before the clock starts: how to play, and the choice of firing.
import icons { Icon }
import ./rules/firings { Firing, advice }
import ./rules/game { hurry_factor }
import ./rules/kiln { collapse_at, most_put_back }
import ./rules/pot { degree, handling_heat }
import ./rules/records { Best }
import ./session

pub view Briefing() {
  live chosen = session.game.kiln.firing

  <p class="lead">
    "Get the pots out before market. Your hand wanders by itself: "
    <strong>"tap, click or press Space"</strong>
    " to pull the brick beneath it."
  </p>
  <fieldset>
    <legend>"Choose a firing"</legend>
    for firing in Firing.all {
      <label class.chosen={firing == @chosen}>
        <input
          id={firing.name}
          type="radio"
          name="firing"
          aria-label={firing.title}
          checked={firing == @chosen}
          on.change={session.choose(firing)}
        />
        <span>{firing.title}</span>
        <Record best={session.saved.value.best(firing)}/>
      </label>
    }
  </fieldset>
  <p class="advice">{advice(@chosen)}</p>
  <h2>"The rules" <Icon name={icons.arrow_down}/></h2>
  <ul class="rules">
    <li>
      <Icon name={icons.wind}/>
      "A low gap and a high gap make a draft, which cools the pots between them."
    </li>
    <li>
      <Icon name={icons.zap}/>
      "Cooled too fast, a pot throbs red, then crazes, then cracks. Thick ones suffer first."
    </li>
    <li>
      <Icon name={icons.brick_wall}/>
      "A brick with nothing under it falls, and {collapse_at} fallen bricks are a collapse."
    </li>
    <li>
      <Icon name={icons.eye}/>
      <span>
        "A brick outlined in " <span class="crazed">"yellow"</span> " would risk a pot, and one in "
        <span class="cracked">"red"</span> " is holding others up."
      </span>
    </li>
    <li>
      <Icon name={icons.undo_2}/>
      <span>
        "When a pot cools too fast, a press on the gap that's dashed in "
        <span class="marked">"violet"</span> " puts its brick back, up to {most_put_back} times."
      </span>
    </li>
    <li>
      <Icon name={icons.hand}/>
      "Once a pot is uncovered and down to {handling_heat / degree}°, a press lifts it out."
    </li>
    <li>
      <Icon name={icons.fast_forward}/>
      "Hurry runs the clock {hurry_factor} times as fast, except for the first three seconds of a pot's warning."
    </li>
  </ul>
}

view Record(best: Best) {
  if best.coins > 0 { <small>{best.coins.with_noun("coin", "coins")}</small> }
  <span class="stars" role="img" aria-label="{best.stars} of 3 stars">
    for star in 0..3 {
      <Icon name={icons.star} class.earned={star < best.stars}/>
    }
  </span>
}
