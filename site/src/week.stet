// Moving from one day to another.
import icons { Icon }
import ./days { Day }
import ./scores
import ./shop
import ./vault

action choose(day: Day) {
  skip if running

  shop.put_back()
  shop.land_now()
  if vault.game.is_under_way() {
    if not await shop.give_up(day) { return }
  } else {
    shop.move_on(day)
  }

  Window.focus("trap")

  // On a phone, the list of days is below the machine.
  Window.scroll_to("shop")
}

pub view Week(...nav) {
  <nav aria-label="Days of the week" ...>
    for day in Day.all {
      <button class="plain day" aria-current={day == vault.game.day} on.click={choose(day)}>
        <strong>{day.title}</strong>
        <small>
          "{day.fake_count.with_noun("fake", "fakes")} in {day.coin_count} · par {day.par}"
        </small>
        if scores.records.best(day) is some(drops) {
          <Best drops={drops} stars={day.stars(drops)}/>
        }
      </button>
    }
  </nav>
}

view Best(drops: Size, stars: Size) {
  <span class="stars" role="img" aria-label="{stars} of 3 stars">
    for star in 0..3 {
      <Icon name={icons.star} class={if star < stars { "won" } else { "missed" }}/>
    }
  </span>
  <small class="best">"best {drops}"</small>
}

// These take the place of the trap's button when a day is over.
pub view NextSteps() {
  <div class="next-steps">
    <button on.click={shop.move_on(vault.game.day)}>"{vault.game.day.title} again"</button>
    <button class="primary" autofocus on.click={shop.move_on(vault.game.day.next() else :monday)}>
      if vault.game.day.next() is some(next) { "On to {next.title}" } else { "Start a new week" }
    </button>
  </div>
}
