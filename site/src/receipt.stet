// The till roll, which lists the day's drops. Each is drawn across the coins, with the track laid
// out flat, so that handfuls can be compared while the wheel turns. When a run is over, it gives
// the accounts instead.
import ./evidence { Drop }
import ./run { Run, starting_drops }
import ./scores
import ./shop
import ./takings { Takings }
import ./vault
import ./words

const strip_width = 240.0

live column_width = strip_width / F64(vault.game.day.coin_count)

fn middle_of(coin: Size) -> F64 { (F64(coin) + 0.5) * @column_width }

pub view Receipt(...section) {
  live ways = vault.game.round.evidence.possible.size

  <section class="receipt" aria-labelledby="receipt-title" ...>
    <h2 id="receipt-title">"{vault.game.day.title}’s drops"</h2>
    <Heading/>
    if shop.drop_count == 0 {
      <p class="none-yet">"None yet. Each handful is noted here."</p>
    }
    <div class="roll">
      <ol>
        for index, drop in vault.game.round.evidence.drops key index {
          <li><Strip drop={drop}/></li>
        }
      </ol>
    </div>
    <dl>
      <div>
        <dt>"Coins cleared"</dt>
        <dd>"{shop.cleared_count} of {vault.game.day.coin_count - vault.game.day.fake_count}"</dd>
      </div>
      <div>
        <dt>"Fakes exposed"</dt><dd>"{shop.exposed_count} of {vault.game.day.fake_count}"</dd>
      </div>
      <div><dt>"Possible answers"</dt><dd>{@ways.with_commas()}</dd></div>
      <div><dt>"Coins a second"</dt><dd>{(F64(shop.pace) / 100.0).to_fixed(1)}</dd></div>
    </dl>
    if shop.run is not none {
      <button class="end-run" on.click={shop.end_run()}>"End the run…"</button>
    }
  </section>
}

pub view Accounts(run: Run, ...section) {
  <section class="receipt" aria-labelledby="accounts-title" ...>
    <h2 id="accounts-title">"Closing accounts"</h2>
    <Takings accounts={run.accounts()}/>
    <dl>
      <div><dt>"Drops to start"</dt><dd>{starting_drops}</dd></div>
      <div><dt>"Drops left"</dt><dd>{run.drops_left}</dd></div>
      <div><dt>"Purses solved"</dt><dd>{shop.purses_solved}</dd></div>
      <div><dt>"Best run"</dt><dd>{scores.records.best_run}</dd></div>
    </dl>
  </section>
}

view Heading() {
  // With many coins there's only room for every second number.
  live numbered_every = if vault.game.day.coin_count > 16 { 2 } else { 1 }

  <svg class="heading" viewBox="0 0 {strip_width} 28" aria-hidden="true">
    for coin, mark in shop.marks key coin {
      if coin % @numbered_every == 0 { <text x={middle_of(coin)} y="10">"{coin + 1}"</text> }
      <circle class={mark.name} cx={middle_of(coin)} cy="20" r="4.2"/>
    }
  </svg>
}

view Strip(drop: Drop) {
  <svg viewBox="0 0 {strip_width} 15" role="img" aria-label={words.result_of(drop)}>
    for coin in 0..drop.handful.coin_count {
      <g transform="translate({F64(coin) * @column_width} 7.5) scale({@column_width / 8.0} 1)">
        if not drop.handful.has(coin) {
          <path class="left-out" d="M 4 -1 v 2"/>
        } else if drop.rang_false {
          <path class="jagged" d="M 0 0 l 2 -4 l 4 8 l 2 -4"/>
        } else {
          <path class="clean" d="M 0 0 h 8"/>
        }
      </g>
    }
  </svg>
}
