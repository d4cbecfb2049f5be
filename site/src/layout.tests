import test_tabs { BrowserTab, css, wait }
import ./player { choose_day, cut, halve_monday, marked, open_shop }

with test_tabs

test "the machine and its button are in view together, with nothing to scroll sideways to" {
  (width, height) = each((1280, 800), (1366, 620), (820, 1100), (844, 390), (390, 660), (320, 560))
  tab = open_shop()
  tab.resize(width, height)
  choose_day(tab, "Sunday")
  expect not tab.overflows_horizontally(css("html"))
  button = tab.bounding_box(css("#trap"))
  expect tab.bounding_box(css(".stage")).y >= 0.0 and button.y + button.height <= F64(height)
  expect not button.overlaps(tab.bounding_box(css(".tools")))
}

test "a phone on its side shows all of the button that goes on to the next day" {
  set_time_limit(120s)
  tab = open_shop()
  _ = halve_monday(tab)
  tab.resize(568, 320)
  button = tab.bounding_box("On to Tuesday")
  expect button.x + button.width <= 568.0
}

// The page clips what spills sideways, so each part has to be measured. The sizes include both
// sides of each change of layout, and windows that are nearly square.
fn windows_that_do_not_fit(tab: BrowserTab) -> List<Text> {
  var misfits = List<Text>()
  for width in [320, 390, 480, 520, 568, 667, 800, 896, 897, 1280] {
    for height in [300, 375, 470, 512, 513, 900] {
      tab.resize(width, height)
      parts = tab.bounding_boxes(css("main :is(h1, .stage, .news, .receipt, button)"))
      is_cut_off = parts.any(part => min(part.x, part.y) < 0.0 or part.x + part.width > F64(width))
      is_covered = parts.any(part => parts.count(other => part.overlaps(other)) > 1)
      spills = tab.overflows_horizontally(css("main :is(h1, .news, .receipt, button)"))
      if is_cut_off or is_covered or spills { misfits.push("{width}x{height}") }
    }
  }

  misfits
}

// Wednesday has the longest name, and a hint makes the verdict longer.
test "no part is cut off or covered, in any window, from the start of a day to its end" {
  set_time_limit(300s)
  tab = open_shop()
  choose_day(tab, "Wednesday")
  var misfits = windows_that_do_not_fit(tab).map(size => "{size} at first")
  tab.press("h")
  while marked(tab, "unknown").first() is some(suspect) { _ = cut(tab, suspect, 1) }
  misfits += windows_that_do_not_fit(tab).map(size => "{size} after a drop")
  wait(2s)
  expect tab.is_visible("Wednesday again")
  misfits += windows_that_do_not_fit(tab).map(size => "{size} at the end")
  expect misfits == []
}

test "a range of coins stays on one line, however narrow the news is" {
  set_time_limit(120s)
  tab = open_shop()
  choose_day(tab, "Sunday")
  _ = cut(tab, 16, 6)
  expect tab.texts(css(".news strong .range")) == ["16–21."]
  for width in 120..=400 by 10 {
    tab.resize(width, 660)
    for range in tab.bounding_boxes(css(".news .range")) { expect range.height < 30.0 }
  }
}

test "the ranges in a hint and in a lesson are kept whole too" {
  tab = open_shop()
  tab.press("h")
  expect tab.texts(css(".news .range")) == ["1–4."]
  while not cut(tab, 1, 4) {
    choose_day(tab, "Monday")
    tab.click("Give up")
  }

  expect tab.texts(css(".news")) == ["A false ring from coins 1–4. That clears coins 5–8."]
  expect tab.texts(css(".news .range")) == ["1–4.", "5–8."]
}
