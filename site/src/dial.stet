// The dial at the hub, which gives the odds of the handful in the pan, and at last the day's stars
// or what a run's next purse pays.
import ./words
import ./advice { appraisal, odds_of }
import ./geometry { hub }
import ./run { Run }
import ./shop
import ./vault

// The needle swings this many degrees to each side.
const swing = 80

pub view Dial() {
  <g class="dial" transform="translate({hub.text()})">
    <circle class="enamel" r="113"/>
    match shop.stage {
      :in_play => <Gauge/>
      :solved_day => <Stars/>
      :solved_in_run(run) => <Wage run={run}/>
      :closed(_) => <ClosedSign/>
    }
  </g>
}

view Gauge() {
  live chance =
    shop.caught.map(handful => odds_of(vault.game.round.evidence, handful).percent_false())

  <path class="scale true" d="M -84.7 -14.9 A 86 86 0 0 1 -28 -81.3"/>
  <path class="scale even" d="M -23.7 -82.7 A 86 86 0 0 1 23.7 -82.7"/>
  <path class="scale false" d="M 28 -81 L 42 -81 45 -67 60 -68 61 -53 76 -51 73 -35 86 -30 85 -15"/>
  <path
    class="needle"
    d="M -5 0 L 0 -88 L 5 0 Z"
    style.rotate="{((@chance else 0) - 50) * swing / 50}deg"
  />
  <circle class="pivot" r="9"/>
  if @chance is some(percent) {
    <text class="reading" y="44">"{percent}% false"</text>
    <text y="69">{appraisal(percent)}</text>
  } else {
    <text class="reading" y="44">{vault.game.day.title}</text>
    <text y="69">
      "{vault.game.day.fake_count.with_noun("fake", "fakes")} · par {vault.game.day.par}"
    </text>
  }
}

view Stars() {
  for star in 0..3 {
    <g transform="translate({(star - 1) * 58} {if star == 1 { -54 } else { -32 }})">
      <path
        class="star"
        class.earned={star < vault.game.day.stars(shop.drop_count)}
        style.animation-delay="{star * 160}ms"
        d="M 0 -28 L 8 -11 27 -9 13 4 16 23 0 14 -16 23 -13 4 -27 -9 -8 -11 Z"
      />
    </g>
  }
  <text class="reading" y="34">{words.against_par(shop.drop_count, vault.game.day.par)}</text>
  <text y="62">{shop.drop_count.with_noun("drop", "drops")}</text>
}

view Wage(run: Run) {
  <text y="-46">"{run.next_day().title} pays"</text>
  <text class="wage" y="28">"+{run.next_pay()}"</text>
  <text y="62">
    if run.next_pay() == 1 { "drop" } else { "drops" }
  </text>
}

// It hangs from a nail, and leaves the coins and their marks in view.
view ClosedSign() {
  <g class="sign">
    <path class="cord" d="M -96 -42 L 0 -100 L 96 -42"/>
    <rect x="-146" y="-46" width="292" height="132" rx="12"/>
    <text class="closed" y="20">"CLOSED"</text>
    <text y="62">"{shop.purses_solved.with_noun("purse", "purses")} solved"</text>
  </g>
  <circle class="pivot" cy="-100" r="7"/>
}
