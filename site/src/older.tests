// Tabs that are still running an earlier version of the page.
import json
import test_tabs { BrowserTab, css, open_blank_tab, wait }
import ./handful { Handful }
import ./helpers { take_par, wednesday_run, whole_purse }
import ./keeper { storage_key }
import ./player {
  choose_day, choose_run, cut, end_run, figure, marked, nailed, open_page, open_run, open_shop,
  standing, till_roll, times_asked,
}
import ./run { Run }

with test_tabs

// Every earlier page keeps its run under this key, and those pages can't be changed.
fn save_in_older_tab(tab: BrowserTab, text: Str?, is_heard: Bool = true) {
  tab.store(:local, "run", text, is_heard)
  wait(100ms)
}

// Opens this page for the first time, in a browser where an earlier one has saved `text`.
fn open_after_older_page(text: Str) -> BrowserTab {
  older = open_blank_tab()
  older.store(:local, "preferences", `{"is_muted": true}`)
  save_in_older_tab(older, text)
  open_page()
}

// Wednesday's run as the page from before the nails saves it. Each handful is its first coin's
// number and the places that it spans.
fn before_the_nails(handfuls: [(Int, Int)]) -> Text {
  listed = handfuls.map(
    ((first, size)) => json.fill(`{"first": ?, "size": ?, "coin_count": 10}`, first - 1, size)
  )

  `
    {
      "id": 1,
      "solved": [{"paid": 3, "took": 3}, {"paid": 4, "took": 4}],
      "fakes": [false, false, true, false, false, false, false, true, false, false],
      "handfuls": [HANDFULS],
      "drops_left": LEFT,
      "was_ended": false
    }
    `
    .replace("HANDFULS", listed.join(", "))
    .replace("LEFT", "{11 - handfuls.size}")
}

fn expect_five_coins_cleared(tab: BrowserTab) {
  expect till_roll(tab) == ["A false ring from coin 3.", "A true ring from coins 1, 2 and 4–6."]
  expect standing(tab) == "Week 1 · Score 2 · 9 drops left" and nailed(tab) == [3]
  expect marked(tab, "good") == [1, 2, 4, 5, 6] and figure(tab, "Possible answers") == "4"
}

test "a drop in a tab from before the nails changes no ring, and costs nothing" {
  tab = open_after_older_page(before_the_nails([]))
  expect cut(tab, 3, 1) and not cut(tab, 1, 5)
  save_in_older_tab(tab, before_the_nails([(3, 1), (1, 6), (10, 1)]))
  expect_five_coins_cleared(tab)
  tab.reload()
  expect_five_coins_cleared(tab)
}

test "a run that an older tab begins doesn't replace one that was solved with its last drop" {
  tab = open_after_older_page(before_the_nails(List.filled(9, (1, 10))))
  expect cut(tab, 3, 1) and not cut(tab, 9, 8)
  wait(2s)
  var theirs = Run(2)
  theirs.spend(whole_purse(theirs))
  save_in_older_tab(tab, json.encode(theirs))
  expect tab.is_visible("On to Thursday")
  tab.reload()
  tab.click("On to Thursday")
  expect standing(tab) == "Week 1 · Score 3 · 7 drops left"
}

test "a run from before the nails carries over, and once it's ended an older tab can't revive it" {
  tab = open_after_older_page(before_the_nails([(3, 1), (2, 3)]))
  expect till_roll(tab) == ["A false ring from coin 3.", "A false ring from coins 2–4."]
  expect standing(tab) == "Week 1 · Score 2 · 9 drops left"
  expect nailed(tab) == [3] and figure(tab, "Possible answers") == "9"
  end_run(tab)
  save_in_older_tab(tab, before_the_nails([(3, 1), (2, 3), (10, 1)]))
  tab.reload()
  expect standing(tab) == "" and tab.texts(css(".run strong")) == ["Start a run"]
}

test "a run that was saved before fakes were nailed keeps a ring that an exposed fake spoiled" {
  tab = open_shop()
  save_in_older_tab(tab, before_the_nails([(3, 1), (2, 3)]))
  tab.reload()
  expect nailed(tab) == [3] and marked(tab, "good").is_empty()
  expect not cut(tab, 2, 2)
  tab.reload()
  expect till_roll(tab) == [
    "A false ring from coin 3.",
    "A false ring from coins 2–4.",
    "A true ring from coins 2 and 4.",
  ]
}

test "a run from the page that brought in the nails carries over with its true ring" {
  var run = wednesday_run()
  run.spend(Handful { first: 2, span: 1, coin_count: 10 })
  run.spend(Handful { first: 0, span: 6, coin_count: 10, nailed: [2] })
  tab = open_after_older_page(json.encode(run))
  expect_five_coins_cleared(tab)
  tab.reload()
  expect_five_coins_cleared(tab)
}

type Stage = just_opened | half_solved | set_aside | ended | unsaved | lost

fn bring_to(tab: BrowserTab, stage: Stage) {
  match stage {
    :just_opened => {}
    :half_solved => _ = cut(tab, 1, 4)
    :set_aside => choose_day(tab, "Friday")
    :ended => end_run(tab)
    :unsaved | :lost => {
      tab.set_storage_full(true)
      _ = cut(tab, 1, 4)
      tab.set_storage_full(false)
      if stage == :lost { tab.reload() }
    }
  }

  wait(2s)
}

// All that a tab could leave in place of a run: the run as it was, any move in it, another run,
// something that can't be read, or nothing.
fn all_that_could_follow(run: Run) -> List<Text?> {
  var dropped = run, solved = run, ended = run
  dropped.spend(whole_purse(run))
  take_par(edit solved)
  var gone_on = solved
  expect gone_on.go_on(1)
  ended.end()
  [run, dropped, solved, gone_on, ended, Run(2)].map(it => some(json.encode(it)))
    + ["nonsense", none]
}

// An empty press comes first, since that makes a tab catch up.
fn run_as_seen(tab: BrowserTab) -> List<Text> {
  tab.press("space")
  [standing(tab)] + till_roll(tab) + tab.texts(css(".run, .coin.good, .coin.fake, .sign"))
}

test "nothing that an older tab saves alters, replaces or revives a run that this page has opened" {
  set_time_limit(120s)
  was_carried_over = each(true, false)
  tab = if was_carried_over { open_after_older_page(before_the_nails([])) } else { open_run() }
  bring_to(tab, each(Stage.all))
  texts = all_that_could_follow(wednesday_run())
  seen = run_as_seen(tab)
  for text in texts {
    for is_heard in [false, true] {
      save_in_older_tab(tab, text, is_heard)
      expect run_as_seen(tab) == seen
    }
  }

  tab.reload()
  reopened = run_as_seen(tab)
  for text in texts {
    save_in_older_tab(tab, text, is_heard: false)
    tab.reload()
    expect run_as_seen(tab) == reopened
  }
}

test "until this page has had a run, it takes over one that an older tab begins" {
  tab = open_shop()
  var ended = Run(1)
  ended.end()
  save_in_older_tab(tab, each(json.encode(ended), "nonsense"))
  tab.reload()
  is_heard = each(true, false)
  save_in_older_tab(tab, before_the_nails([(3, 1)]), is_heard)
  expect tab.texts(css(".run strong")) == [if is_heard { "Your run" } else { "Start a run" }]
  choose_run(tab)
  expect standing(tab) == "Week 1 · Score 2 · 10 drops left"
}

test "an older page's run that can't be read is discarded, with one notice" {
  notice = "Your saved run couldn’t be read, so it was discarded."
  tab = open_after_older_page("nonsense")
  expect tab.texts(css(".toast span")) == [notice] and standing(tab) == ""
  tab.reload()
  expect not tab.is_visible(notice)
}

test "a run that's carried over but can't be saved plays on, out of an older tab's reach" {
  tab = open_blank_tab()
  save_in_older_tab(tab, before_the_nails([(3, 1)]))
  tab.set_storage_full(true)
  tab.visit("/")
  expect tab.has_text(css(".toast"), "This browser can’t save your run.")
  expect tab.stored(:local, "run") is none
  tab.set_storage_full(false)
  save_in_older_tab(tab, json.encode(Run(2)))
  expect standing(tab) == "Week 1 · Score 2 · Not saved · 10 drops left"
  expect not cut(tab, 1, 5)
  tab.reload()
  expect_five_coins_cleared(tab)
  expect times_asked(tab) == 0
}

// If this fails, tabs that are open today would misread what's now saved. Give it a new key.
test "a run under this page's key has just the fields that this page knows" {
  tab = open_after_older_page(before_the_nails([(3, 1)]))
  _ = cut(tab, 1, 5)
  expect storage_key == "r2"
  expect tab.stored(:local, storage_key)
    == [
      `{"id":1,"solved":[{"paid":3,"took":3},{"paid":4,"took":4}],`,
      `"fakes":[false,false,true,false,false,false,false,true,false,false],`,
      `"handfuls":[{"first":2,"size":1,"coin_count":10,"nailed":[]},`,
      `{"first":0,"size":6,"coin_count":10,"nailed":[2]}],"drops_left":9,"was_ended":false}`,
    ].join("")
}
