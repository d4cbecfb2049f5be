import test_tabs { css, wait }
import ./player { choose_day, cut, gather, open_shop }

with test_tabs

test "the help opens by its button or its key, and Space doesn't play behind it" {
  tab = open_shop()
  tab.click("Help")
  tab.key_down("space")
  wait(2s)
  tab.key_up("space")
  tab.click("Back to the counter")
  wait(1s)
  expect not tab.is_visible("How to play") and tab.count(css(".receipt li")) == 0
  tab.press("?")
  expect tab.is_visible("How to play")
}

test "a dialog that opens in the middle of a cut puts the coins back" {
  opens_help = each(true, false)
  tab = open_shop()
  _ = cut(tab, 1, 2)
  gather(tab, 5, 2)
  if opens_help { tab.click("Help") } else { choose_day(tab, "Friday") }
  expect tab.count(css(".trap.open")) == 0
  tab.key_up("space")
  wait(1s)
  expect tab.count(css(".receipt li")) == 1
}

test "the help explains runs" {
  tab = open_shop()
  tab.click("Help")
  expect tab.has_text(css(".help"), "You start with 5 drops, and each handful costs one.")
}

test "the help says that an exposed fake is nailed to the counter" {
  tab = open_shop()
  tab.click("Help")
  expect tab.has_text(css(".help"), "In a day or a run, an exposed fake is nailed to the counter")
}
