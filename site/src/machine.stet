// The picture of the whole machine.
import ./cat { Cat }
import ./dial { Dial }
import ./ripple { Ripple }
import ./coin { Coin, Metals }
import ./geometry
import ./keeper
import ./poses
import ./run { Run, most_drops_in_danger }
import ./scenery
import ./shop
import ./vault
import ./slate { Slate }
import ./words

pub view Machine() {
  // A screen reader skips the text inside a picture.
  live stock = shop.run.map(
    run => ". {words.standing(run, shop.purses_solved)} · {run.drops_left.with_noun("drop", "drops")} left"
  )

  <svg
    class="machine"
    viewBox="0 0 {geometry.width} {geometry.height}"
    role="img"
    aria-label="{words.scene(vault.game.day.coin_count, shop.nailed)}{@stock else ""}"
  >
    <defs><Metals/></defs>
    <scenery.Counter/>
    if shop.last_drop is some(drop) {
      <Ripple key={shop.drop_count} rang_false={drop.rang_false} is_fresh={shop.is_ringing}/>
    }
    <scenery.Sweets/>
    <scenery.Stand/>
    <Cat/>
    <Slate/>
    <Dial/>
    <Trap/>
    <Coins/>
    <Arrow/>

    // A fake slides behind a run's plate, on the way to its nail.
    <Tally x={50} figure="{shop.exposed_count}/{vault.game.day.fake_count}" label="exposed"/>
    if shop.run is some(run) {
      <Stock run={run}/>
    } else {
      <Tally
        x={550}
        figure="{shop.drop_count}"
        label={if shop.drop_count == 1 { "drop" } else { "drops" }}
      />
    }
  </svg>
}

view Tally(x: Int, figure: Str, label: Str) {
  <g class="tally">
    <text class="figure" x={x} y="58">{figure}</text>
    <text x={x} y="82">{label}</text>
  </g>
}

// How the run stands. The drops left are in the corner, and the rest is on the counter's edge.
view Stock(run: Run) {
  live half_width = if keeper.is_at_risk { 250 } else { 170 }

  <g class="stock" class.running-out={run.drops_left <= most_drops_in_danger}>
    <rect class="lamp" x="500" y="12" width="98" height="80" rx="12"/>
    <Tally
      x={549}
      figure="{run.drops_left}"
      label={if run.drops_left == 1 { "drop left" } else { "drops left" }}
    />
  </g>
  <g class="plate">
    <rect x={300 - @half_width} y="732" width={2 * @half_width} height="44" rx="6"/>
    <text x="300" y="764">
      {words.standing(run, shop.purses_solved)}
      if keeper.is_at_risk { <tspan class="unsaved">" · Not saved"</tspan> }
    </text>
  </g>
}

view Coins() {
  for index, mark in shop.marks key index {
    <Coin
      number={index + 1}
      mark={mark}
      pose={poses.pose_of(index, vault.game, shop.caught, shop.speed)}
      is_hinted={shop.hint?.has(index) else false}
      is_next={index == shop.next_coin}
    />
  }
}

// The trap's two doors, and the pan that gathers the handful.
view Trap() {
  <g class="trap" class.open={vault.game.track.is_open()}>
    <path class="beam" d="M 262 551 H 338 L 446 626 H 154 Z"/>
    <path class="door left" d="M 260 551 Q 280 554 299 554"/>
    <path class="door right" d="M 340 551 Q 320 554 301 554"/>
    <circle class="hinge" cx="260" cy="551" r="7"/>
    <circle class="hinge" cx="340" cy="551" r="7"/>
  </g>
  <g class="pan" class.tipped={vault.game.in_flight is not none and not vault.game.track.is_open()}>
    <path d="M 124 604 H 138 Q 138 629 160 629 M 476 604 H 462 Q 462 629 440 629"/>
    <path class="floor left" d="M 160 629 H 299"/>
    <path class="floor right" d="M 440 629 H 301"/>
  </g>
}

// The open trap catches a coin as its middle passes this.
view Arrow() {
  live tip = geometry.on_wheel(0.0, geometry.slate_radius(vault.game.day.coin_count) + 9.0)

  <path class="arrow" d="M {@tip.text()} l -11 -20 h 22 z"/>
}
