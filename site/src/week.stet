// Moving from one day to another, or to the run.
import icons { Icon }
import ./days { Day }
import ./keeper
import ./run { week_of }
import ./scores
import ./shop
import ./vault { Choice }

action choose(choice: Choice) {
  skip if running

  shop.put_back()
  shop.land_now()
  if vault.game.is_under_way() {
    if not await shop.give_up(choice) { return }
  } else if choice != :run or shop.open_run is none {
    shop.move_on(choice)
  }

  // A run may come back at a solved purse, whose own button takes the focus.
  if shop.stage is :in_play { Window.focus("trap") }

  // On a phone, the list of days is below the machine.
  Window.scroll_to("shop")
}

pub view Week(...nav) {
  <nav aria-label="The run, and the days of the week" ...>
    <RunButton/>
    for day in Day.all {
      <button
        class="plain day"
        aria-current={day == vault.game.day and shop.run is none}
        on.click={choose(:day(day))}
      >
        <strong>{day.title}</strong>
        <small>
          "{day.fake_count.with_noun("fake", "fakes")} in {day.coin_count} · par {day.par}"
        </small>
        if scores.records.best(day) is some(drops) {
          <Best drops={drops} stars={day.stars(drops)}/>
        }
      </button>
    }
  </nav>
}

view RunButton() {
  live current = shop.open_run else keeper.unfinished

  <button class="plain run" aria-current={shop.run is not none} on.click={choose(:run)}>
    if @current is some(run) {
      <strong>
        if keeper.is_at_risk { "Your unsaved run" } else { "Your run" }
      </strong>
      <small>"Week {week_of(run.purse())} · {run.day().title}"</small>
    } else {
      <strong>"Start a run"</strong>
      <small>"Until the drops run out"</small>
    }
    if scores.records.best_run > 0 {
      <small class="best-run">"best {scores.records.best_run}"</small>
    }
  </button>
}

view Best(drops: Size, stars: Size) {
  <span class="stars" role="img" aria-label="{stars} of 3 stars">
    for star in 0..3 {
      <Icon name={icons.star} class={if star < stars { "won" } else { "missed" }}/>
    }
  </span>
  <small class="best">"best {drops}"</small>
}

fn start_again() {
  shop.move_on(:run)

  // On a phone, the player has scrolled down to read the accounts.
  Window.scroll_to("shop")
}

// These take the place of the trap's button once a result shows.
pub view NextSteps() {
  live next: Choice = if vault.game.day.next() is some(day) { :day(day) } else { :run }

  <div class="next-steps">
    match shop.stage {
      :in_play => {}
      :solved_day => {
        <button on.click={shop.move_on(:day(vault.game.day))}>
          "{vault.game.day.title} again"
        </button>
        <button class="primary" autofocus on.click={shop.move_on(@next)}>
          match @next {
            :day(day) => "On to {day.title}"
            :run if keeper.unfinished is none => "Start a run"
            :run => "Back to your run"
          }
        </button>
      }
      :solved_in_run(run) => {
        <button class="primary" autofocus on.click={shop.go_on()}>
          "On to {run.next_day().title}"
        </button>
      }
      :closed(_) => {
        // This doesn't take the focus, or one more press of Space would sweep the accounts away.
        <button class="primary" on.click={start_again()}>"Start a new run"</button>
      }
    }
  </div>
}
