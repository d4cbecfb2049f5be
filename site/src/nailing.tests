import clock { FakeRandom }
import test_tabs { BrowserTab, css, wait }
import ./helpers { wednesday_run }
import ./player {
  center_of_coin, choose_day, choose_run, cut, day_dealt, figure, figures, gather, let_go, marked,
  nailed, on_track, open_kept_run, open_page, open_shop, standing, till_roll, turn_wheel_to,
}

// With this seed, the first Wednesday's fakes are coins 3 and 8.
with test_tabs, Random = FakeRandom { seed: 38 }

fn open_wednesday() -> BrowserTab {
  tab = open_shop()
  choose_day(tab, "Wednesday")
  tab
}

fn with_coin_3_nailed() -> BrowserTab {
  tab = open_wednesday()
  expect cut(tab, 3, 1)
  wait(2s)
  tab
}

fn distance_between(tab: BrowserTab, one: Int, other: Int) -> F64 {
  (from, to) = (center_of_coin(tab, one), center_of_coin(tab, other))
  (from.x - to.x).hypot(from.y - to.y)
}

test "a fake that's dropped alone is nailed as it lands, and its place stays empty" {
  tab = open_wednesday()
  places_apart = distance_between(tab, 2, 4)
  gather(tab, 3, 1)
  expect nailed(tab).is_empty() and let_go(tab) and nailed(tab) == [3]
  nail = center_of_coin(tab, 3)
  always(() => center_of_coin(tab, 3) == nail and on_track(tab).size == 9, () => wait(5s))
  expect on_track(tab) == [1, 2, 4, 5, 6, 7, 8, 9, 10]

  // Positions are drawn to a tenth of a unit.
  expect (distance_between(tab, 2, 4) - places_apart).abs() < 0.3
  expect tab.texts(css(".tally .figure")) == ["1/2", "1"]
  expect figure(tab, "Fakes exposed") == "1 of 2" and figure(tab, "Possible answers") == "9"
  expect tab.name_of(css(".machine"))
    == "9 coins roll round a track, over a trap, with coin 3 nailed to the counter"
}

test "a lap still takes ten places' time" {
  tab = with_coin_3_nailed()
  turn_wheel_to(tab, 5.4)

  // The pace is 2.04 places a second.
  wait(4900ms)
  expect marked(tab, "next") == [6]
}

test "a press over the empty place alone drops nothing, and leaves the pace as it was" {
  tab = with_coin_3_nailed()
  turn_wheel_to(tab, 2.5)
  expect marked(tab, "next") == [4]
  tab.key_down("space")
  turn_wheel_to(tab, 3.5)
  expect tab.texts(css("#trap, .reading")) == ["Wednesday", "Keep holding…"]
  tab.key_up("space")
  always(() => tab.count(css(".tipped, .ripple.fresh")) == 0, () => wait(2s))
  expect till_roll(tab) == ["A false ring from coin 3."]
  expect figures(tab) == [
    "Coins cleared: 0 of 8",
    "Fakes exposed: 1 of 2",
    "Possible answers: 9",
    "Coins a second: 2.0",
  ]
}

test "a press that begins at the empty place catches only the coins after it" {
  tab = with_coin_3_nailed()
  turn_wheel_to(tab, 2.6)
  tab.key_down("space")
  turn_wheel_to(tab, 6.1)
  expect tab.texts(css("#trap, .reading")) == ["33% false", "Let go to drop 3 coins"]
  expect not let_go(tab)
  expect till_roll(tab)[1] == "A true ring from coins 4–6."
  expect figure(tab, "Possible answers") == "6"
}

test "a press that ends at the empty place catches only the coins before it" {
  tab = with_coin_3_nailed()
  turn_wheel_to(tab, 0.6)
  tab.key_down("space")
  turn_wheel_to(tab, 3.5)
  expect tab.texts(css("#trap, .reading")) == ["22% false", "Let go to drop 2 coins"]
  expect not let_go(tab)
  expect till_roll(tab)[1] == "A true ring from coins 1 and 2."
  expect figure(tab, "Possible answers") == "7"
}

test "a handful reaches across the empty place, which the till roll leaves out" {
  tab = with_coin_3_nailed()
  expect not cut(tab, 1, 4)
  expect tab.texts(css(".news")) == ["A true ring from coins 1, 2, 4 and 5. They’re all good."]
  expect tab.count(css(".receipt li:nth-child(2) .clean")) == 4
  expect tab.count(css(".receipt li:nth-child(2) g:nth-child(3) .left-out")) == 1
}

test "a trap that's held for laps catches every coin but the nailed one" {
  tab = with_coin_3_nailed()
  gather(tab, 4, 9)
  wait(6s)
  expect tab.is_visible("Let go to drop 9 coins") and let_go(tab)
  expect tab.texts(css(".news"))
    == ["A false ring from all 9 coins on the track. That was certain already."]
}

test "a fake that's exposed by the press that hurries its handful down isn't caught by that press" {
  tab = open_wednesday()
  gather(tab, 3, 1)
  tab.key_up("space")
  tab.key_down("space")
  wait(6s)
  expect tab.is_visible("Let go to drop 9 coins")
}

test "a fake is nailed without being in the last handful, and a good coin is still caught" {
  tab = open_wednesday()
  expect cut(tab, 3, 2)
  wait(2s)
  expect on_track(tab).size == 10 and nailed(tab).is_empty()
  expect not cut(tab, 4, 1) and nailed(tab) == [3]
  wait(2s)
  expect on_track(tab) == [1, 2, 4, 5, 6, 7, 8, 9, 10] and marked(tab, "good") == [4]
  expect not cut(tab, 4, 1) and till_roll(tab)[2..] == ["A true ring from coin 4."]
}

test "a nailed coin doesn't move for a later one, and new coins clear the counter" {
  tab = open_wednesday()
  expect cut(tab, 8, 1)
  nail = center_of_coin(tab, 8)
  expect cut(tab, 3, 1) and nailed(tab) == [8, 3] and center_of_coin(tab, 8) == nail
  wait(2s)
  tab.click("Wednesday again")
  expect on_track(tab).size == 10 and nailed(tab).is_empty()
}

test "a run's fakes stay nailed through a reload, until it goes on" {
  tab = open_kept_run(wednesday_run())
  expect cut(tab, 8, 1) and not cut(tab, 7, 2)
  for _ in 0..2 {
    wait(2s)
    expect nailed(tab) == [8] and on_track(tab) == [1, 2, 3, 4, 5, 6, 7, 9, 10]
    expect standing(tab) == "Week 1 · Score 2 · 9 drops left"
    expect till_roll(tab) == ["A false ring from coin 8.", "A true ring from coins 7 and 9."]
    tab.reload()
  }

  expect cut(tab, 3, 1) and nailed(tab) == [8, 3]
  tab.reload()
  expect nailed(tab) == [8, 3]
  tab.click("On to Thursday")
  expect day_dealt(tab) == "Thursday" and on_track(tab).size == 14 and nailed(tab).is_empty()
}

test "a run's nailed coin is left behind for another day, and is there on coming back" {
  tab = open_kept_run(wednesday_run())
  expect cut(tab, 3, 1)
  choose_day(tab, "Wednesday")
  expect on_track(tab).size == 10 and nailed(tab).is_empty()
  choose_run(tab)
  expect on_track(tab).size == 9 and nailed(tab) == [3]
}

test "a fake that another tab exposes is taken out of this tab's pan, at no cost" {
  tab = open_kept_run(wednesday_run())
  other = open_page()
  gather(tab, 2, 3)
  expect cut(other, 3, 1)
  tab.key_up("space")
  wait(1s)
  expect nailed(tab) == [3] and till_roll(tab) == ["A false ring from coin 3."]
  expect standing(tab) == "Week 1 · Score 2 · 10 drops left"
}

test "a hint reaches across the empty place, and leaves the nailed coin out" {
  tab = with_coin_3_nailed()
  tab.press("h")
  expect tab.texts(css(".news strong")) == ["Try coins 1, 2, 4 and 5."]
  expect marked(tab, "hinted") == [1, 2, 4, 5]
}
