import test_tabs { css, open_tab, wait }
import ./player { center_of_coin, is_near }

with test_tabs

test "Monday's eight coins roll toward the trap in order" {
  tab = open_tab("/")
  expect tab.texts(css(".machine .coin")) == ["1", "2", "3", "4", "5", "6", "7", "8"]
  expect tab.texts(css(".coin.next")) == ["1"]

  // At 1.2 coins a second, the third has just crossed the trap, at the bottom of the wheel.
  wait(2550ms)
  expect tab.texts(css(".coin.next")) == ["4"]
  expect is_near(center_of_coin(tab, 3), 300.0, 511.0)
  expect is_near(center_of_coin(tab, 5), 525.0, 286.0)
}
