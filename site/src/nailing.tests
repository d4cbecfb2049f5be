import clock { FakeRandom }
import test_tabs { BrowserTab, css, wait }
import ./player { choose_day, cut, gather, let_go, marked, open_shop, till_roll, turn_wheel_to }

// With this seed, the first Wednesday's fakes are coins 3 and 8.
with test_tabs, Random = FakeRandom { seed: 38 }

fn open_wednesday() -> BrowserTab {
  tab = open_shop()
  choose_day(tab, "Wednesday")
  tab
}

fn with_coin_3_nailed() -> BrowserTab {
  tab = open_wednesday()
  expect cut(tab, 3, 1)
  wait(2s)
  tab
}

// The coins cleared, the fakes exposed, the possible answers and the pace.
fn totals(tab: BrowserTab) -> List<Text> { tab.texts(css(".receipt dd")) }

test "a press over the empty place alone drops nothing, and leaves the pace as it was" {
  tab = with_coin_3_nailed()
  turn_wheel_to(tab, 2.5)
  expect marked(tab, "next") == [4]
  tab.key_down("space")
  turn_wheel_to(tab, 3.5)
  expect tab.texts(css("#trap, .reading")) == ["Wednesday", "Keep holding…"]
  tab.key_up("space")
  always(() => tab.count(css(".tipped, .ripple.fresh")) == 0, () => wait(2s))
  expect till_roll(tab) == ["A false ring from coin 3."]
  expect totals(tab) == ["0 of 8", "1 of 2", "9", "2.0"]
}

test "a press that begins at the empty place catches only the coins after it" {
  tab = with_coin_3_nailed()
  turn_wheel_to(tab, 2.6)
  tab.key_down("space")
  turn_wheel_to(tab, 6.1)
  expect tab.texts(css("#trap, .reading")) == ["33% false", "Let go to drop 3 coins"]
  expect not let_go(tab)
  expect till_roll(tab)[1] == "A true ring from coins 4–6." and totals(tab)[2] == "6"
}

test "a press that ends at the empty place catches only the coins before it" {
  tab = with_coin_3_nailed()
  turn_wheel_to(tab, 0.6)
  tab.key_down("space")
  turn_wheel_to(tab, 3.5)
  expect tab.texts(css("#trap, .reading")) == ["22% false", "Let go to drop 2 coins"]
  expect not let_go(tab)
  expect till_roll(tab)[1] == "A true ring from coins 1 and 2." and totals(tab)[2] == "7"
}

test "a handful reaches across the empty place, which the till roll leaves out" {
  tab = with_coin_3_nailed()
  expect not cut(tab, 1, 4)
  expect tab.texts(css(".news")) == ["A true ring from coins 1, 2, 4 and 5. They’re all good."]
  expect tab.count(css(".receipt li:nth-child(2) .clean")) == 4
  expect tab.count(css(".receipt li:nth-child(2) g:nth-child(3) .left-out")) == 1
}

test "a trap that's held for laps catches every coin but the nailed one" {
  tab = with_coin_3_nailed()
  gather(tab, 4, 9)
  wait(6s)
  expect tab.is_visible("Let go to drop 9 coins") and let_go(tab)
  expect tab.texts(css(".news"))
    == ["A false ring from all 9 coins on the track. That was certain already."]
}

test "a fake that's exposed by the press that hurries its handful down isn't caught by that press" {
  tab = open_wednesday()
  gather(tab, 3, 1)
  tab.key_up("space")
  tab.key_down("space")
  wait(6s)
  expect tab.is_visible("Let go to drop 9 coins")
}
