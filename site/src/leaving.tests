import test_tabs { BrowserTab, css, wait }
import ./player {
  choose_day, cut, day_dealt, gather, halve, let_go_of_winning_handful, marked, open_shop,
  solve_by_hints, till_roll, times_asked,
}

with test_tabs

// A test's tab always agrees to leave. A page that's kept sees just this event, so that stands in
// for staying. test/leaving.mjs gives the answer to a real Chromium.
fn reload_and_stay(tab: BrowserTab) { tab.fire_event(css("#shop"), "beforeunload") }

test "a player who stays has the same drop, marks and fakes" {
  set_time_limit(120s)
  tab = open_shop()
  choose_day(tab, "Thursday")
  rang_false = cut(tab, 1, 3)
  (roll, cleared) = (till_roll(tab), marked(tab, "good"))
  reload_and_stay(tab)
  wait(2s)
  expect day_dealt(tab) == "Thursday" and roll.size == 1 and till_roll(tab) == roll
  expect marked(tab, "good") == cleared and marked(tab, "fake").is_empty()
  expect solve_by_hints(tab).any(coin => coin <= 3) == rang_false
}

test "a hint still shows after staying, and still costs the record" {
  tab = open_shop()
  _ = cut(tab, 1, 8)
  tab.press("h")
  reload_and_stay(tab)
  expect marked(tab, "hinted") == [1, 2, 3, 4]
  _ = halve(tab)
  expect tab.has_text(css(".news"), "You had a hint") and tab.count(css(".best")) == 0
}

test "leaving a round asks first, and the next visit starts afresh" {
  reloads = each(true, false)
  tab = open_shop()
  choose_day(tab, "Thursday")
  _ = cut(tab, 1, 3)
  if reloads { tab.reload() } else { tab.visit("/?again") }
  expect times_asked(tab) == 1
  expect day_dealt(tab) == "Monday" and marked(tab, "unknown").size == 8
  expect tab.texts(css(".tally .figure")) == ["0/1", "0"] and tab.count(css(".best")) == 0
}

type Lull = just_opened | first_handful_in_pan | after_empty_press | after_hint | just_gave_up

test "nothing is asked before a round's first handful is let go" {
  lull = each(Lull.all)
  tab = open_shop()
  match lull {
    :just_opened => {}
    :first_handful_in_pan => gather(tab, 1, 3)
    :after_empty_press => tab.press("space")
    :after_hint => tab.press("h")
    :just_gave_up => {
      _ = cut(tab, 1, 3)
      choose_day(tab, "Thursday")
      tab.click("Give up")
    }
  }

  tab.reload()
  expect times_asked(tab) == 0
}

test "nothing is asked once the winning handful is let go, and its score is kept" {
  // It's falling, on the counter, or back on the track.
  delay = each(0ms, 400ms, 2s)
  tab = open_shop()
  let_go_of_winning_handful(tab)
  wait(delay)
  tab.reload()
  expect times_asked(tab) == 0 and day_dealt(tab) == "Tuesday"
  expect tab.texts(css(".day:has(.best)")) == ["Monday 1 fake in 8 · par 3 best 3"]
}

type Activity = falling | gathering | reading_help | being_asked | kept_going | stayed

test "a reload asks, whatever else is going on in the round" {
  activity = each(Activity.all)
  tab = open_shop()
  gather(tab, 1, 4)
  tab.key_up("space")
  match activity {
    :falling => {}
    :gathering => gather(tab, 6, 1)
    :reading_help => tab.click("Help")
    :being_asked => choose_day(tab, "Friday")
    :kept_going => {
      choose_day(tab, "Friday")
      tab.click("Keep going")
    }
    :stayed => reload_and_stay(tab)
  }

  tab.reload()
  expect times_asked(tab) == 1
}

test "a handful that's falling at the question lands once" {
  tab = open_shop()
  gather(tab, 1, 4)
  tab.key_up("space")
  reload_and_stay(tab)
  wait(2s)
  rang_true = till_roll(tab) == ["A true ring from coins 1–4."]
  expect rang_true or till_roll(tab) == ["A false ring from coins 1–4."]
  expect marked(tab, "good") == if rang_true { [1, 2, 3, 4] } else { [5, 6, 7, 8] }
}

test "coins that are in the pan at the question are put back, at no cost" {
  by_mouse = each(false, true)
  tab = open_shop()
  choose_day(tab, "Thursday")
  _ = cut(tab, 1, 3)
  roll = till_roll(tab)
  if by_mouse {
    tab.hover(css("#trap"))
    tab.pointer_down()
    wait(1s)
  } else {
    gather(tab, 6, 2)
  }

  expect tab.has_text(css("#trap"), "Let go to drop")
  reload_and_stay(tab)
  if by_mouse { tab.pointer_up() } else { tab.key_up("space") }
  wait(2s)
  expect tab.count(css(".trap.open")) == 0 and tab.has_text(css("#trap"), "Hold to open the trap")
  expect roll.size == 1 and till_roll(tab) == roll
}
