import test_tabs { BrowserTab, css, wait }
import ./player {
  choose_day, cut, gather, let_go_of_winning_handful, open_shop, solve_by_hints, till_roll,
}

with test_tabs

type Distraction = hint | change_speed | tap | look_away | read_help | keep_going

fn distract(tab: BrowserTab, distraction: Distraction) {
  match distraction {
    :hint => tab.press("h")
    :change_speed => tab.press("s")
    :tap => tab.click(css("#trap"))
    :look_away => {
      tab.hide()
      tab.show()
    }
    :read_help => {
      tab.click("Help")
      tab.click("Back to the counter")
    }
    :keep_going => {
      choose_day(tab, "Friday")
      tab.press("escape")
    }
  }
}

// The coins that each line of the till roll names.
fn coins_dropped(tab: BrowserTab) -> List<Text> {
  till_roll(tab).map(sentence => copy sentence.cut_text(" from ").1 else sentence)
}

test "no distraction ends the round, loses a falling handful or lands it twice" {
  distraction = each(Distraction.all)
  tab = open_shop()
  choose_day(tab, "Thursday")
  _ = cut(tab, 1, 3)
  gather(tab, 6, 2)
  tab.key_up("space")

  // The handful is falling, then on the counter, and then on its way back.
  for _ in 0..3 {
    distract(tab, distraction)
    wait(700ms)
    expect coins_dropped(tab) == ["coins 1–3.", "coins 6 and 7."]
  }
}

test "only a dialog or leaving the window empties the pan, and neither ends the round" {
  distraction = each(Distraction.all)
  tab = open_shop()
  choose_day(tab, "Thursday")
  _ = cut(tab, 1, 3)
  gather(tab, 6, 2)
  distract(tab, distraction)
  tab.key_up("space")
  wait(700ms)
  if distraction is :look_away | :read_help | :keep_going {
    expect coins_dropped(tab) == ["coins 1–3."]
  } else {
    expect coins_dropped(tab) == ["coins 1–3.", "coins 6 and 7."]
  }
}

test "a winning handful that's hurried down is still reported and recorded" {
  hurry = each("space", "h")
  tab = open_shop()
  let_go_of_winning_handful(tab)
  tab.press(hurry)
  expect tab.has_text(css(".news"), "exposes coin")
  expect tab.texts(css(".best")) == ["best 3"]
}

test "no distraction brings back a purse that was given up, or changes the new one's fakes" {
  set_time_limit(120s)
  tab = open_shop()
  choose_day(tab, "Thursday")
  _ = cut(tab, 1, 3)
  choose_day(tab, "Thursday")
  tab.click("Give up")
  rings = [cut(tab, 6, 2), cut(tab, 9, 2)]
  roll = till_roll(tab)
  expect coins_dropped(tab) == ["coins 6 and 7.", "coins 9 and 10."]
  for distraction in Distraction.all {
    distract(tab, distraction)
    wait(700ms)
    expect till_roll(tab) == roll
  }

  // One of the distractions halved the speed.
  tab.press("s")
  fakes = solve_by_hints(tab)
  expect rings == [fakes.has(6) or fakes.has(7), fakes.has(9) or fakes.has(10)]
}
