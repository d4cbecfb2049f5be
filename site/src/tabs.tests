import json
import test_tabs { BrowserTab, css, wait }
import ./helpers { run_at, take_par, whole_purse }
import ./keeper { storage_key }
import ./player {
  choose_day, choose_run, cut, day_dealt, end_run, gather, marked, open_kept_run, open_page,
  open_run, open_shop, standing, till_roll,
}
import ./run { Run }

with test_tabs

fn kept_run(tab: BrowserTab) -> Run { json.decode<Run>(tab.stored(:local, storage_key) else "") }

// A tab that's frozen, or waiting for the Back button, doesn't hear of another's move.
fn keep_unheard(tab: BrowserTab, run: Run) {
  tab.store(:local, storage_key, json.encode(run), is_heard: false)
}

test "two tabs play one run" {
  first = open_run()
  second = open_page()
  expect standing(second) == "Week 1 · Score 0 · 8 drops left"
  _ = cut(first, 1, 4)
  _ = cut(second, 5, 2)
  expect till_roll(first).size == 2 and till_roll(first) == till_roll(second)
  for tab in [first, second] { expect standing(tab) == "Week 1 · Score 0 · 6 drops left" }

  end_run(second)
  wait(2s)
  expect first.is_visible("CLOSED")
  first.click("Start a new run")
  wait(100ms)
  expect standing(second) == "Week 1 · Score 0 · 8 drops left"
}

test "when two tabs let go together, one handful is dropped and the other is put back" {
  tabs = [open_run(), open_page()]
  for tab in tabs { tab.key_down("space") }
  wait(2s)
  for tab in tabs { expect tab.has_text(css("#trap"), "Let go to drop") }

  for tab in tabs { tab.key_up("space") }
  wait(2s)
  expect till_roll(tabs[0]).size == 1 and till_roll(tabs[0]) == till_roll(tabs[1])
  for tab in tabs { expect standing(tab) == "Week 1 · Score 0 · 7 drops left" }
}

test "a tab that missed a drop catches up, at no cost, before it can make one" {
  is_gathering = each(false, true)
  tab = open_run()
  if is_gathering { gather(tab, 1, 2) }
  var run = kept_run(tab)
  run.spend(whole_purse(run))
  keep_unheard(tab, run)
  if is_gathering { tab.key_up("space") } else { tab.key_down("space") }
  wait(2s)
  expect till_roll(tab) == ["A false ring from all 8 coins."] and kept_run(tab) == run
  expect standing(tab) == "Week 1 · Score 0 · 7 drops left" and tab.count(css(".trap.open")) == 0
}

test "a tab that missed the end of the run can't revive it" {
  var run = Run(1)
  is_solved = each(false, true)
  if is_solved { take_par(edit run) }
  tab = open_kept_run(run)
  run.end()
  keep_unheard(tab, run)
  tab.press("space")
  expect tab.is_visible("CLOSED") and kept_run(tab) == run
}

test "a tab that missed the next purse doesn't deal it again" {
  var run = Run(1)
  take_par(edit run)
  tab = open_kept_run(run)
  expect run.go_on(2)
  run.spend(whole_purse(run))
  keep_unheard(tab, run)
  tab.click("On to Tuesday")
  expect standing(tab) == "Week 1 · Score 1 · 8 drops left" and kept_run(tab) == run
}

test "a tab that missed the start of a run joins it, and doesn't start another" {
  tab = open_shop()
  keep_unheard(tab, run_at(2))
  choose_run(tab)
  expect day_dealt(tab) == "Wednesday" and kept_run(tab) == run_at(2)
}

test "agreeing to end a run keeps another tab's drops, and spares a run that it has since begun" {
  is_new = each(false, true)
  tab = open_run()
  tab.click("End the run…")
  var run = if is_new { Run(1) } else { kept_run(tab) }
  run.spend(whole_purse(run))
  keep_unheard(tab, run)
  tab.click("End the run")
  expect standing(tab) == "Week 1 · Score 0 · 7 drops left"
  expect tab.is_visible("CLOSED") != is_new and kept_run(tab).is_over() != is_new
}

test "another tab's run leaves an ordinary round alone" {
  ordinary = open_shop()
  choose_day(ordinary, "Thursday")
  _ = cut(ordinary, 1, 3)
  gather(ordinary, 6, 2)
  running = open_page()
  choose_run(running)
  ordinary.key_up("space")
  _ = cut(running, 1, 4)
  expect day_dealt(ordinary) == "Thursday" and till_roll(ordinary).size == 2
  expect ordinary.texts(css(".run")) == ["Your run Week 1 · Monday"]
  expect standing(running) == "Week 1 · Score 0 · 7 drops left"
}

test "a tab whose run has gone or been damaged says so, and opens an ordinary day" {
  is_damaged = each(false, true)
  tab = open_run()
  tab.store(:local, storage_key, if is_damaged { "nonsense" } else { none })
  wait(100ms)
  expect tab.has_text(
    css(".toast"),
    if is_damaged { "couldn’t be read" } else { "no longer saved" },
  )
  expect standing(tab) == "" and marked(tab, "unknown").size == 8
  expect tab.stored(:local, storage_key) is none
}
