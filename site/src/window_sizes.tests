// How the page fits windows of different sizes.
import test_tabs { BrowserTab, becomes_true, css, wait }
import ./helpers { run_at, run_with_fakes, take_par, whole_purse }
import ./player {
  accounts, choose_day, choose_run, cut, end_run, halve, marked, nailed, on_track, open_kept_run,
  open_shop,
}

with test_tabs

test "the machine and its button are in view together, with nothing to scroll sideways to" {
  (width, height) = each((1280, 800), (1366, 620), (820, 1100), (844, 390), (390, 660), (320, 560))
  tab = open_shop()
  tab.resize(width, height)
  choose_day(tab, "Sunday")
  expect not tab.overflows_horizontally(css("html"))
  button = tab.bounding_box(css("#trap"))
  expect tab.bounding_box(css(".stage")).y >= 0.0 and button.y + button.height <= F64(height)
  expect not button.overlaps(tab.bounding_box(css(".tools")))
}

test "a phone on its side shows all of the button that goes on to the next day" {
  set_time_limit(120s)
  tab = open_shop()
  _ = halve(tab)
  tab.resize(568, 320)
  button = tab.bounding_box("On to Tuesday")
  expect button.x + button.width <= 568.0
}

// The page clips what spills sideways, so each part has to be measured. The sizes include both
// sides of each change of layout, and windows that are nearly square.
fn windows_that_do_not_fit(tab: BrowserTab) -> List<Text> {
  var misfits = List<Text>()
  for width in [320, 390, 480, 520, 568, 667, 800, 896, 897, 1280] {
    for height in [300, 375, 470, 512, 513, 900] {
      tab.resize(width, height)
      parts =
        tab.bounding_boxes(css("main :is(h1, .stage, .news, .receipt, button):not(.receipt *)"))
      is_cut_off = parts.any(part => min(part.x, part.y) < 0.0 or part.x + part.width > F64(width))
      is_covered = parts.any(part => parts.count(other => part.overlaps(other)) > 1)
      spills = tab.overflows_horizontally(css("main :is(h1, .news, .receipt, .takings, button)"))
      if is_cut_off or is_covered or spills { misfits.push("{width}x{height}") }
    }
  }

  misfits
}

// Wednesday has the longest name, and a hint makes the verdict longer.
test "no part is cut off or covered, in any window, from the start of a day to its end" {
  set_time_limit(300s)
  tab = open_shop()
  choose_day(tab, "Wednesday")
  var misfits = windows_that_do_not_fit(tab).map(size => "{size} at first")
  tab.press("h")
  while marked(tab, "unknown").first() is some(suspect) { _ = cut(tab, suspect, 1) }
  misfits += windows_that_do_not_fit(tab).map(size => "{size} after a drop")
  wait(2s)
  expect tab.is_visible("Wednesday again")
  misfits += windows_that_do_not_fit(tab).map(size => "{size} at the end")
  expect misfits == []
}

test "a range of coins stays on one line, however narrow the news is" {
  set_time_limit(120s)
  tab = open_shop()
  choose_day(tab, "Sunday")
  _ = cut(tab, 16, 6)
  expect tab.texts(css(".news strong .range")) == ["16–21."]
  for width in 120..=400 by 10 {
    tab.resize(width, 660)
    for range in tab.bounding_boxes(css(".news .range")) { expect range.height < 30.0 }
  }
}

test "the ranges in a hint and in a lesson are kept whole too" {
  tab = open_shop()
  tab.press("h")
  expect tab.texts(css(".news .range")) == ["1–4."]
  while not cut(tab, 1, 4) {
    choose_day(tab, "Monday")
    tab.click("Give up")
  }

  expect tab.texts(css(".news")) == ["A false ring from coins 1–4. That clears coins 5–8."]
  expect tab.texts(css(".news .range")) == ["1–4.", "5–8."]
}

// Sunday has the longest till roll, and the second Tuesday leads to the longest name.
test "no part of a run is cut off or covered, at a solved purse or at closing time" {
  set_time_limit(300s)
  var run = run_at(each(6, 8))
  take_par(edit run)
  tab = open_kept_run(run)
  var misfits = windows_that_do_not_fit(tab).map(size => "{size} when solved")
  end_run(tab)
  expect becomes_true(10s, () => accounts(tab).size == run.purse() + 1)
  misfits += windows_that_do_not_fit(tab).map(size => "{size} when closed")
  expect misfits == []
}

test "a run's week, score and drops left are in view with the machine and its button" {
  set_time_limit(120s)
  var run = run_at(12)
  for _ in 0..8 { run.spend(whole_purse(run)) }
  tab = open_kept_run(run)
  for (width, height) in [(1280, 800), (1366, 620), (844, 390), (390, 660), (320, 560)] {
    tab.resize(width, height)
    for part in [".plate", ".stock", "#trap"] {
      box = tab.bounding_box(css(part))
      expect box.x >= 0.0 and box.x + box.width <= F64(width)
      expect box.y >= 0.0 and box.y + box.height <= F64(height)
    }
  }
}

test "a solved Sunday's four nailed coins, its week and its score can all be read on a phone" {
  set_time_limit(120s)
  tab = open_kept_run(run_with_fakes(6, [12, 15, 19, 23], exposed: 3))
  tab.set_reduced_motion(true)
  tab.resize(360, 640)
  expect cut(tab, 24, 1)
  wait(2s)
  expect on_track(tab).size == 20 and nailed(tab) == [13, 16, 20, 24]
  expect tab.texts(css(".plate")) == ["Week 1 · Score 7"]
  for words in tab.bounding_boxes(css(".coin.fake text, .plate text")) {
    expect words.height >= 16.0 and words.x >= 0.0 and words.x + words.width <= 360.0
  }

  parts = tab.bounding_boxes(css(".coin.fake, .plate, .news"))
  expect parts.size == 6 and parts.all(part => parts.count(other => part.overlaps(other)) == 1)
}

test "nailed coins are clear of a long handful, its ripple, and the plate of an unsaved run" {
  set_time_limit(120s)
  tab = open_kept_run(run_with_fakes(6, [12, 15, 19, 23], exposed: 3))
  tab.set_reduced_motion(true)
  tab.set_storage_full(true)
  expect cut(tab, 1, 21) and nailed(tab).size == 3 and tab.count(css(".unsaved")) == 1
  for (width, height) in [(1280, 800), (844, 390), (360, 640), (320, 560)] {
    tab.resize(width, height)
    others = tab.bounding_boxes(css(".coin:not(.fake), .ripple, .plate, .news"))
    for coin in tab.bounding_boxes(css(".coin.fake")) {
      expect not others.any(other => coin.overlaps(other)) and coin.y + coin.height <= F64(height)
    }
  }
}

test "no part is cut off or covered when three empty places make a handful's name long" {
  set_time_limit(300s)
  tab = open_kept_run(run_with_fakes(6, [12, 15, 18, 22], exposed: 3))
  _ = cut(tab, 11, 13)
  expect tab.texts(css(".news"))
    == ["A false ring from coins 11, 12, 14, 15, 17, 18, 20–24, 1 and 2. That clears coins 3–10."]
  expect windows_that_do_not_fit(tab) == []
}

fn is_at_top(tab: BrowserTab) -> Bool { tab.bounding_box(css("#shop")).y == 0.0 }

fn scroll_down(tab: BrowserTab) {
  tab.scroll_by(css(".news"), 0.0, 400.0)
  expect becomes_true(2s, () => not is_at_top(tab))
}

test "on a phone, choosing a day or a run from below the machine goes back to the top" {
  set_time_limit(120s)
  tab = open_shop()
  tab.resize(390, 750)
  for chooses_run in [false, true] {
    scroll_down(tab)
    if chooses_run { choose_run(tab) } else { choose_day(tab, "Friday") }
    expect is_at_top(tab) and tab.is_focused(css("#trap"))
  }

  end_run(tab)
  scroll_down(tab)
  tab.click("Start a new run")
  expect is_at_top(tab)
}
