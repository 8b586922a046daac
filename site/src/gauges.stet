// The figures that the player watches: the clock, each pot and the count of bricks.
import ./portrait { Portrait }
import ./rules/game { hurry_factor }
import ./rules/kiln { Kiln, collapse_at }
import ./words { clock_time, ware_status }

pub view MarketClock(kiln: Kiln, is_fast: Bool) {
  live minutes_left = kiln.minutes_left()

  <div class="clock" class.late={@minutes_left <= 15}>
    <strong>{clock_time(@minutes_left)}</strong>
    if is_fast { <b class="speed">"×{hurry_factor}"</b> }
    <span>"{@minutes_left} min to market"</span>
    <progress
      aria-label="Time used"
      max={kiln.firing.minutes}
      value={kiln.firing.minutes - @minutes_left}
    ></progress>
  </div>
}

pub view Gauges(kiln: Kiln) {
  <div class="details gauges" style.--pots={kiln.wares.size}><WareList kiln={kiln}/></div>
}

view WareList(kiln: Kiln) {
  <ul class="wares" aria-label="Pots">
    for i, ware in kiln.wares key i {
      <li class.strained={ware.pot.is_warning() and not ware.is_out} class.out={ware.is_out}>
        <Portrait ware={ware} pixels={84}/>
        <div>
          <p class="name">"{ware.piece.title()} " <small>"{ware.pot.thickness} mm"</small></p>
          if not ware.is_out and ware.pot.condition != :cracked {
            // The notch, two thirds of the way along, is the most that the pot can bear.
            <div class="pace">
              <div style.width="{min(kiln.pace(i) * 2 / 3, 100)}%"></div>
              <span class="notch"></span>
            </div>
          }
          <p class="state">{ware_status(kiln, i)}</p>
        </div>
        <div class="figures">
          if not ware.is_out { <span class="degrees">"{ware.pot.degrees()}°"</span> }
          <small class="condition {ware.pot.condition.name}">{ware.pot.condition.name}</small>
        </div>
      </li>
    }
  </ul>
}

pub view BrickCount(kiln: Kiln) {
  live tally = kiln.wall.tally()

  <div class="counts">
    <dl class="tally" aria-label="Bricks">
      <div><dt>"Standing"</dt><dd>{@tally.standing}</dd></div>
      <div><dt>"Removed"</dt><dd>{@tally.removed}</dd></div>
      <div class.cracked={@tally.fallen > 0}>
        <dt>"Fallen"</dt>
        <dd>
          {@tally.fallen}
          if @tally.fallen < collapse_at { <small>" of {collapse_at}"</small> }
        </dd>
      </div>
    </dl>
    <dl class="put-backs">
      <div><dt>"Put-backs"</dt><dd>{kiln.put_backs_left()} <small>" left"</small></dd></div>
    </dl>
  </div>
}
