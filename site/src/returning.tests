import json
import test_tabs { css }
import ./helpers { run_at, take_par, whole_purse }
import ./keeper { storage_key }
import ./player {
  accounts, choose_day, cut, day_dealt, end_run, figure, gather, halve, marked, open_kept_run,
  open_run, open_shop, standing, till_roll, times_asked,
}
import ./run { Run }

with test_tabs

test "a reload keeps the fakes, the rings and the pace, and lands a falling handful once" {
  tab = open_run()
  first_rang_false = cut(tab, 1, 4)
  first_line = till_roll(tab)[0]
  gather(tab, 5, 2)
  tab.key_up("space")
  tab.reload()
  roll = till_roll(tab)
  expect roll.size == 2 and roll[0] == first_line and roll[1].ends_with("from coins 5 and 6.")
  expect standing(tab) == "Week 1 · Score 0 · 6 drops left"
  expect figure(tab, "Coins a second") == "1.5"

  cleared = marked(tab, "good")
  gather(tab, 2, 2)
  tab.reload()
  tab.key_up("space")
  expect standing(tab) == "Week 1 · Score 0 · 6 drops left" and times_asked(tab) == 0
  expect till_roll(tab) == roll and marked(tab, "good") == cleared

  while marked(tab, "unknown").first() is some(suspect) { _ = cut(tab, suspect, 1) }
  [fake] = marked(tab, "fake") else panic("Monday has one fake")
  expect first_rang_false == (fake <= 4) and roll[1].starts_with("A false") == (fake is 5 | 6)
}

test "reloads neither go on from a solved purse, nor pay the next one twice" {
  tab = open_run()
  fake = halve(tab)
  for _ in 0..2 {
    tab.reload()
    expect day_dealt(tab) == "Monday" and marked(tab, "fake") == [fake]
    expect standing(tab) == "Week 1 · Score 1 · 5 drops left"
  }

  tab.click("On to Tuesday")
  for _ in 0..2 {
    tab.reload()
    expect day_dealt(tab) == "Tuesday" and standing(tab) == "Week 1 · Score 1 · 9 drops left"
  }

  expect times_asked(tab) == 0
}

test "the page opens on a run that was set aside, but not on one that was ended" {
  tab = open_run()
  _ = cut(tab, 1, 4)
  choose_day(tab, "Friday")
  tab.reload()
  expect standing(tab) == "Week 1 · Score 0 · 7 drops left" and times_asked(tab) == 0
  end_run(tab)
  tab.reload()
  expect standing(tab) == "" and tab.texts(css(".run strong")) == ["Start a run"]
}

test "a reload while the last drop falls doesn't give it back" {
  var run = Run(1)
  for _ in 0..7 { run.spend(whole_purse(run)) }
  tab = open_kept_run(run)
  gather(tab, 1, 4)
  tab.key_up("space")
  tab.reload()
  expect standing(tab) == "" and times_asked(tab) == 0
}

test "a winning handful counts for the best even if its page went before it landed" {
  var run = run_at(11)
  take_par(edit run)
  tab = open_kept_run(run)
  expect day_dealt(tab) == "Friday" and standing(tab) == "Week 2 · Score 12 · 0 drops left"
  expect tab.texts(css(".best-run")) == ["best 12"]
  tab.click("On to Saturday")
  expect standing(tab) == "Week 2 · Score 12 · 10 drops left"
}

test "Sunday leads to the next week, which pays less" {
  var run = run_at(6)
  take_par(edit run)
  tab = open_kept_run(run)
  expect tab.has_text(css(".news"), "You took 15 drops, and have 5 left. Monday pays 2.")
  tab.click("On to Monday")
  expect standing(tab) == "Week 2 · Score 7 · 7 drops left" and marked(tab, "unknown").size == 8
  end_run(tab)
  expect accounts(tab)[6..] == ["1 Sunday 15 15", "2 Monday 2 0"]
}

test "a kept run that can't be read is discarded with a notice, and the best scores survive" {
  text = each("", "\{", "null", json.encode(Run(1)).replace(`"drops_left":8`, `"drops_left":-1`))
  notice = "Your saved run couldn’t be read, so it was discarded."
  tab = open_shop()
  tab.store(:local, "ledger", `{"fewest_drops": {"monday": 4}, "best_run": 9}`)
  tab.store(:local, storage_key, text, is_heard: false)
  tab.reload()
  expect tab.is_visible(notice) and day_dealt(tab) == "Tuesday" and standing(tab) == ""
  expect tab.texts(css(".best-run, .best")) == ["best 9", "best 4"]
  tab.reload()
  expect not tab.is_visible(notice)
}
