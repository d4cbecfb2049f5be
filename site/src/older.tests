// Tabs that are still running an earlier version of the page.
import json
import test_tabs { BrowserTab, css, open_blank_tab, wait }
import ./handful { Handful }
import ./helpers { wednesday_run, whole_purse }
import ./player { cut, end_run, marked, nailed, standing, till_roll }
import ./run { Run }

with test_tabs

// Every earlier page keeps its run under this key, and those pages can't be changed.
fn save_in_older_tab(tab: BrowserTab, text: Str?, is_heard: Bool = true) {
  tab.store(:local, "run", text, is_heard)
  wait(100ms)
}

// Opens this page for the first time, in a browser where an earlier one has saved `text`.
fn open_after_older_page(text: Str) -> BrowserTab {
  tab = open_blank_tab()
  tab.store(:local, "preferences", `{"is_muted": true}`)
  save_in_older_tab(tab, text)
  tab.visit("/")
  tab.set_frame_rate(12)
  tab
}

// Wednesday's run as the page from before the nails saves it. Each handful is its first coin's
// number and the places that it spans.
fn before_the_nails(handfuls: [(Int, Int)]) -> Text {
  listed = handfuls.map(
    ((first, size)) => json.fill(`{"first": ?, "size": ?, "coin_count": 10}`, first - 1, size)
  )

  `
    {
      "id": 1,
      "solved": [{"paid": 3, "took": 3}, {"paid": 4, "took": 4}],
      "fakes": [false, false, true, false, false, false, false, true, false, false],
      "handfuls": [HANDFULS],
      "drops_left": LEFT,
      "was_ended": false
    }
    `
    .replace("HANDFULS", listed.join(", "))
    .replace("LEFT", "{11 - handfuls.size}")
}

fn possible_answers(tab: BrowserTab) -> Text { tab.texts(css(".receipt dd"))[2] }

fn expect_five_coins_cleared(tab: BrowserTab) {
  expect till_roll(tab) == ["A false ring from coin 3.", "A true ring from coins 1, 2 and 4–6."]
  expect standing(tab) == "Week 1 · Score 2 · 9 drops left" and nailed(tab) == [3]
  expect marked(tab, "good") == [1, 2, 4, 5, 6] and possible_answers(tab) == "4"
}

test "a drop in a tab from before the nails changes no ring, and costs nothing" {
  tab = open_after_older_page(before_the_nails([]))
  expect cut(tab, 3, 1) and not cut(tab, 1, 5)
  save_in_older_tab(tab, before_the_nails([(3, 1), (1, 6), (10, 1)]))
  expect_five_coins_cleared(tab)
  tab.reload()
  expect_five_coins_cleared(tab)
}

test "a run that an older tab begins doesn't replace one that was solved with its last drop" {
  tab = open_after_older_page(before_the_nails(List.filled(9, (1, 10))))
  expect cut(tab, 3, 1) and not cut(tab, 9, 8)
  wait(2s)
  var theirs = Run(2)
  theirs.spend(whole_purse(theirs))
  save_in_older_tab(tab, json.encode(theirs))
  expect tab.is_visible("On to Thursday")
  tab.reload()
  tab.click("On to Thursday")
  expect standing(tab) == "Week 1 · Score 3 · 7 drops left"
}

test "a run from before the nails carries over, and once it's ended an older tab can't revive it" {
  tab = open_after_older_page(before_the_nails([(3, 1), (2, 3)]))
  expect till_roll(tab) == ["A false ring from coin 3.", "A false ring from coins 2–4."]
  expect standing(tab) == "Week 1 · Score 2 · 9 drops left"
  expect nailed(tab) == [3] and possible_answers(tab) == "9"
  end_run(tab)
  save_in_older_tab(tab, before_the_nails([(3, 1), (2, 3), (10, 1)]))
  tab.reload()
  expect standing(tab) == "" and tab.texts(css(".run strong")) == ["Start a run"]
}

test "a run from the page that brought in the nails carries over with its true ring" {
  var run = wednesday_run()
  run.spend(Handful { first: 2, span: 1, coin_count: 10 })
  run.spend(Handful { first: 0, span: 6, coin_count: 10, nailed: [2] })
  tab = open_after_older_page(json.encode(run))
  expect_five_coins_cleared(tab)
  tab.reload()
  expect_five_coins_cleared(tab)
}
