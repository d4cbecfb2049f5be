import widgets/dialog
import ./tools { Tools }
import ./week { NextSteps, Week }
import ./receipt { Accounts, Receipt }
import ./scores
import ./shop
import ./vault
import ./warnings { Warnings }
import ./words
import ./controls { TrapButton }
import ./machine { Machine }
import ./game { Game }
import ./geometry
import ./keeper
import ./round { Round }
import ./run { Run }
import ./speaker { Speaker, WebAudio }
import ./sounds

with Speaker = WebAudio {}

// A round that's under way is only replaced once the player has agreed to give it up.
claim before Game.give_up(_, _) { dialog.confirm returned true }
claim never uses Game.give_up except [vault.give_up]

// A run is only cut short once the player has agreed.
claim before Game.end_run(_) { dialog.confirm returned true }
claim never uses Run.end except [vault.end_run]

// A falling handful lands before any question, since it may be the one that solves the purse.
claim before dialog.confirm { Game.land_now called }

// Coins are only dealt as the page loads, by the buttons that choose a day or the run, or as a run
// catches up with another tab.
claim never uses Round.new except [vault.first_game, Game.move_on, Game.give_up, Run.round]
claim never uses Game.give_up except [Week]
claim never uses Game.move_on except [Week, NextSteps, vault.catch_up]

// No copy of a game or a run can be played in place of the one in the vault. `Run.round` only goes
// over the handfuls that have been paid for.
claim never uses Round.drop except [vault.open_trap, vault.land_now, vault.advance, Run.round]
claim never uses Run.spend except [vault.close_trap]

// Only the vault begins a run, or says which one to keep.
claim never uses Run.new except [vault.move_on, vault.give_up]
claim never uses keeper.keep except [vault.keep_run]

// No handful is gathered or let go, and no run goes on, without a check for another tab's moves.
claim before Game.open_trap(_) { shop.was_up_to_date returned true }
claim before Game.close_trap(_) { shop.was_up_to_date returned true }
claim before Run.go_on(_, _) { shop.was_up_to_date returned true }

// Only `let_go` releases a handful. Which events call it is left to the tests.
claim never uses Game.close_trap except [controls.let_go]

// Every tone is subject to the claims on `sounds.play`.
claim never uses Speaker.play except [sounds.play]

view Page() {
  <main
    id="shop"
    class="dark"
    class.closed={shop.stage is :closed(_)}
    style.--machine-width={geometry.width}
    style.--machine-height={geometry.height}
    style.--tool-count={tools.count}
    on.keydown={if event.key == " " { controls.hold_key(event) } else { tools.press_key(event) }}
    on.keyup={controls.let_go_of_key(event)}
  >
    <div class="first-screen">
      <header>
        <h1>"The Coin That " <em>"Rings False"</em></h1>
      </header>
      <div class="stage"><Machine/></div>
      <div class="front">
        <News/>
        if shop.stage is :in_play { <TrapButton/> } else { <NextSteps/> }
      </div>
      <Tools class="tools"/>
    </div>
    if shop.stage is :closed(run) {
      <Accounts run={run} class="till"/>
    } else {
      <Receipt class="till"/>
    }
    <Week class="week"/>
    <dialog.ConfirmDialog/>
    <Warnings/>
  </main>
}

// All of its wording is in words.stet.
view News() {
  <p class="news" role="status">
    match shop.stage {
      :in_play => <Progress/>
      :solved_day => {
        <Verdict/>
        " {words.drops_taken(shop.drop_count, vault.game.day.par)}"
        if shop.has_had_hint { " {words.no_record}" }
      }
      :solved_in_run(run) => {
        <Verdict/>
        " {words.prospects(run)}"
      }
      :closed(run) => {
        <strong>{words.closing(run)}</strong>
        " {words.final_score(shop.purses_solved, scores.records.best_run)}"
      }
    }
  </p>
}

view Progress() {
  if shop.hint is some(handful) {
    <strong class="hint"><Sentence text={words.hint(handful)}/></strong>
    " {words.cost_of_hint}"
  } else if shop.last_drop is some(drop) {
    <strong class={if drop.rang_false { "false" } else { "true" }}>
      <Sentence text={words.result_of(drop)}/>
    </strong>
    <Sentence text=" {shop.lesson}"/>
  } else {
    <strong>{words.briefing(vault.game.day.coin_count, vault.game.day.fake_count)}</strong>
    " {words.instructions}"
  }
}

view Verdict() {
  <strong><Sentence text={words.verdict(vault.game.round.evidence.coins_marked(:fake))}/></strong>
}

// A browser would otherwise break a line at the dash in "16–21".
view Sentence(text: Str) {
  for place, word in text.split(' ').list() key place {
    if place > 0 { " " }
    if word.contains("–") { <span class="range">{word}</span> } else { "{word}" }
  }
}
