import json
import test_tabs { BrowserTab, css, wait }
import ./helpers { run_at }
import ./keeper { storage_key }
import ./player {
  choose_day, choose_run, cut, end_run, halve, open_page, open_run, open_shop, standing, till_roll,
  times_asked,
}

with test_tabs

fn open_unsaved_run() -> BrowserTab {
  tab = open_shop()
  tab.set_storage_full(true)
  choose_run(tab)
  tab
}

test "a run that can't be kept still plays, and the page says so" {
  tab = open_unsaved_run()
  expect tab.has_text(css(".toast"), "This browser can’t save your run.")
  _ = halve(tab)
  tab.click("On to Tuesday")
  choose_day(tab, "Friday")
  expect tab.texts(css(".run")) == ["Your unsaved run Week 1 · Tuesday best 1"]
  choose_run(tab)
  expect standing(tab) == "Week 1 · Score 1 · Not saved · 9 drops left"
}

type Stage = just_begun | half_solved | set_aside | ended

test "leaving a run that can't be kept asks first, until it's over" {
  stage = each(Stage.all)
  tab = open_unsaved_run()
  match stage {
    :just_begun => {}
    :half_solved => _ = cut(tab, 1, 4)
    :set_aside => choose_day(tab, "Friday")
    :ended => end_run(tab)
  }

  tab.reload()
  expect times_asked(tab) == if stage == :ended { 0 } else { 1 }
}

test "after a save fails, neither a reload nor another tab goes back to the one before" {
  tab = open_run()
  other = open_page()
  _ = cut(tab, 1, 4)
  tab.set_storage_full(true)
  if each(false, true) { end_run(tab) } else { _ = cut(tab, 5, 2) }
  wait(100ms)
  expect standing(other) == "" and standing(tab) != ""
  tab.reload()
  expect standing(tab) == ""
}

test "once there's room, the next move saves the whole run" {
  tab = open_run()
  tab.set_storage_full(true)
  _ = cut(tab, 1, 4)
  tab.set_storage_full(false)
  _ = cut(tab, 5, 2)
  roll = till_roll(tab)
  expect standing(tab) == "Week 1 · Score 0 · 6 drops left"
  tab.reload()
  expect times_asked(tab) == 0 and roll.size == 2 and till_roll(tab) == roll
}

test "an unsaved run neither gives way to one that another tab begins, nor erases it" {
  tab = open_unsaved_run()
  tab.set_storage_full(false)
  theirs = json.encode(run_at(2))
  tab.store(:local, storage_key, theirs)
  _ = cut(tab, 1, 4)
  expect standing(tab) == "Week 1 · Score 0 · Not saved · 7 drops left"
  expect tab.stored(:local, storage_key) == theirs
}
