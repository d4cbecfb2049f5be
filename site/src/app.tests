import test_tabs { css, open_tab, wait }
import ./player {
  center_of_coin, cut, halve, is_near, marked, numbers_in, open_shop, wait_for_coin,
}

with test_tabs

test "Monday's eight coins roll toward the trap in order" {
  tab = open_tab("/")
  expect tab.texts(css(".machine .coin")) == ["1", "2", "3", "4", "5", "6", "7", "8"]
  expect tab.texts(css(".coin.next")) == ["1"]

  // At 1.2 coins a second, the third has just crossed the trap, at the bottom of the wheel.
  wait(2550ms)
  expect tab.texts(css(".coin.next")) == ["4"]
  expect is_near(center_of_coin(tab, 3), 300.0, 511.0)
  expect is_near(center_of_coin(tab, 5), 525.0, 286.0)
}

test "a handful lands on the counter together, and its coins go back to their places, marked" {
  tab = open_shop()
  rang_false = cut(tab, 8, 3)
  expect tab.count(css(if rang_false { ".cat.startled" } else { ".cat.pleased" })) == 1
  wait(700ms)
  for place, number in [8, 1, 2] {
    expect is_near(center_of_coin(tab, number), 243.0 + 57.0 * F64(place), 694.0)
  }

  wait_for_coin(tab, 8)
  tab.set_frame_rate(60)
  wait_for_coin(tab, 1)
  expect is_near(center_of_coin(tab, 8), 300.0, 511.0)
  expect is_near(center_of_coin(tab, 2), 525.0, 286.0)
  cleared: List<Int> = if rang_false { [3, 4, 5, 6, 7] } else { [1, 2, 8] }
  expect marked(tab, "good") == cleared and marked(tab, "fake").is_empty()
}

test "one half of the purse rings false and the other true, however often they're dropped" {
  tab = open_shop()
  first_half = cut(tab, 1, 4)
  expect cut(tab, 5, 4) != first_half
  expect cut(tab, 1, 4) == first_half
}

test "a false ring's ripple is drawn with teeth" {
  tab = open_shop()
  expect cut(tab, 1, 8)
  path = numbers_in(tab.attribute(css(".ring:first-child .jagged"), "d") else "")
  reaches = List.filled_by(path.size / 2, i => path[2 * i].hypot(path[2 * i + 1]))
  expect reaches.size > 20
  for i in 1..reaches.size { expect (reaches[i] - reaches[i - 1]).abs() > 30.0 }
}

test "a good coin gets a tick, a fake a cross and a crack, and a suspect neither" {
  tab = open_shop()
  expect tab.count(css(".seal, .crack")) == 0
  fake = halve(tab)
  expect tab.texts(css(".coin:has(.crack)")) == ["{fake}"]
  expect tab.count(css(".coin.good .seal path")) == 7

  // A tick is one stroke, and a cross lifts the pen for a second.
  expect tab.texts(css(".coin:has(.seal path[d*=m])")) == ["{fake}"]
}

test "the track is faster after each drop" {
  tab = open_shop()
  for _ in 0..3 { _ = cut(tab, 1, 2) }
  wait_for_coin(tab, 1)

  // In four seconds, six coins pass at 1.62 a second, where four did at first.
  wait(4s)
  expect tab.texts(css(".coin.next")) == ["7"]
}

test "pressing things at random breaks nothing" {
  set_time_limit(120s)
  open_shop().run_random_steps(40)
}
