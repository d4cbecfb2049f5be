import test_tabs { css }
import ./player { choose_day, halve_monday, open_shop }

with test_tabs

test "the machine and its button are in view together, with nothing to scroll sideways to" {
  (width, height) = each((1280, 800), (1366, 620), (820, 1100), (844, 390), (390, 660), (320, 560))
  tab = open_shop()
  tab.resize(width, height)
  choose_day(tab, "Sunday")
  expect not tab.overflows_horizontally(css("html"))
  button = tab.bounding_box(css("#trap"))
  expect tab.bounding_box(css(".stage")).y >= 0.0 and button.y + button.height <= F64(height)
  expect not button.overlaps(tab.bounding_box(css(".tools")))
}

test "a phone on its side shows all of the button that goes on to the next day" {
  set_time_limit(120s)
  tab = open_shop()
  _ = halve_monday(tab)
  tab.resize(568, 320)
  button = tab.bounding_box("On to Tuesday")
  expect button.x + button.width <= 568.0
}
