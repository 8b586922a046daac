// The market stall, which shows how the unloading went.
import icons { Icon }
import widgets/dialog
import ./portrait { Portrait }
import ./rules/kiln { Ending, Kiln }
import ./rules/sale { Sale, Star, price_of, sell }
import ./session

table star_label(star: Star) -> Str {
  :emptied  => "Kiln emptied"
  :unharmed => "Every pot whole"
  :tidy     => "No brick fell"
}

fn headline(ending: Ending, sale: Sale) -> Str {
  match ending {
    :emptied if sale.stars.size == Star.all.size => "A perfect unloading"
    :emptied => "Off to market"
    :market => "The market bell has rung"
    :collapse => "The wall collapsed"
  }
}

pub view Results(kiln: Kiln, ending: Ending) {
  live sale = sell(kiln)

  <dialog.AlertDialog class="results" aria-labelledby="headline" on.close={session.try_again()}>
    // The focus starts here, so that one last press of the space bar can't choose a button.
    <h2 id="headline" tabindex="-1" autofocus>{headline(ending, @sale)}</h2>
    <ul class="stars">
      for star in Star.all {
        is_earned = @sale.stars.has(star)
        <li class.earned={is_earned}>
          <Icon name={icons.star}/>
          if not is_earned { <span class="sr-only">"Missed: "</span> }
          {star_label(star)}
        </li>
      }
    </ul>
    <div class="breakdown">
      <Stall kiln={kiln}/>
      <Sum kiln={kiln} sale={@sale}/>
    </div>
    <Total sale={@sale}/>
    <footer>
      <button on.click={session.try_again()}>"Try again"</button>
      if kiln.firing.next() is some(next) {
        <button class.primary={ending == :emptied} on.click={session.choose(next)}>
          "Next firing"
        </button>
      }
    </footer>
  </dialog.AlertDialog>
}

view Stall(kiln: Kiln) {
  <ul class="stall">
    for i, ware in kiln.wares key i {
      <li class.left-behind={not ware.is_out}>
        <Portrait ware={ware} pixels={180}/>
        <span>{ware.piece.title()}</span>
        if ware.is_out {
          <small class={ware.pot.condition.name}>
            "{ware.pot.condition.name} · {price_of(ware)}"
          </small>
        } else {
          <small>"still inside"</small>
        }
      </li>
    }
  </ul>
}

view Sum(kiln: Kiln, sale: Sale) {
  live bricks = kiln.wall.tally()

  <dl class="takings">
    <div><dt>"Pots sold"</dt><dd>{sale.pots}</dd></div>
    if sale.early_bonus > 0 {
      <div><dt>"{kiln.minutes_left()} minutes early"</dt><dd>"+{sale.early_bonus}"</dd></div>
    }
    <div>
      <dt>
        "Bricks: {@bricks.standing} standing, {@bricks.removed} removed, {@bricks.fallen} fallen"
        if kiln.bricks_put_back > 0 { " ({kiln.bricks_put_back} put back)" }
      </dt>
      <dd>
        if sale.breakage > 0 { "−{sale.breakage}" } else { "0" }
      </dd>
    </div>
  </dl>
}

view Total(sale: Sale) {
  <dl class="takings">
    <div class="total">
      <dt>
        if session.is_new_best { "Takings: your best yet!" } else { "Takings" }
      </dt>
      <dd>{sale.total.with_noun("coin", "coins")}</dd>
    </div>
  </dl>
}
