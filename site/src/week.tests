import test_tabs { css, wait }
import ./player {
  choose_day, cut, day_dealt, figures, gather, halve, let_go_of_winning_handful, marked, open_page,
  open_shop, waste,
}

with test_tabs

test "halving wins Monday at par, and Space goes on to Tuesday" {
  tab = open_shop()
  fake = halve(tab)
  expect marked(tab, "fake") == [fake] and marked(tab, "good").size == 7
  expect tab.texts(css(".news")) == ["The fake was coin {fake}. You took 3 drops, and par is 3."]
  expect tab.texts(css(".dial text")) == ["Par!", "3 drops"] and tab.count(css(".star.earned")) == 3
  expect tab.texts(css(".tally .figure")) == ["1/1", "3"]
  expect tab.is_focused("On to Tuesday")

  tab.press("space")
  expect tab.texts(css(".dial text")) == ["Tuesday", "1 fake · par 4"]
  expect marked(tab, "unknown").size == 16 and tab.count(css(".ripple, .clue, .receipt li")) == 0
}

test "a wasted drop costs a star, and the day can be played again" {
  tab = open_shop()
  _ = cut(tab, 1, 8)
  _ = halve(tab)
  expect tab.texts(css(".dial text")) == ["1 over par", "4 drops"]
  expect tab.count(css(".star.earned")) == 2
  tab.click("Monday again")
  expect marked(tab, "unknown").size == 8 and tab.texts(css(".tally .figure")) == ["0/1", "0"]
}

test "once the last fake is exposed, holding Space neither opens the trap nor skips the result" {
  tab = open_shop()
  _ = halve(tab, then_wait: 0s)
  tab.key_down("space")
  wait(3s)
  expect tab.count(css(".trap.open")) == 0
  tab.key_repeat("space")
  tab.key_up("space")
  wait(1s)
  expect tab.texts(css(".dial text")) == ["Par!", "3 drops"]
}

test "leaving a day asks first, but only once a drop has been made" {
  tab = open_shop()
  choose_day(tab, "Thursday")
  expect tab.has_text(css(".news"), "Exactly 2 of these 14 coins are fakes.")
  expect day_dealt(tab) == "Thursday"

  // Space mustn't press a day's button that has the focus.
  expect tab.is_focused(css("#trap"))
  tab.focus(css(".day", showing: "Friday"))
  _ = cut(tab, 2, 3)
  choose_day(tab, "Sunday")
  tab.click("Keep going")
  expect tab.texts(css(".tally .figure")) == ["0/2", "1"]
  choose_day(tab, "Sunday")
  tab.click("Give up")
  expect figures(tab) == [
    "Coins cleared: 0 of 20",
    "Fakes exposed: 0 of 4",
    "Possible answers: 10,626",
    "Coins a second: 3.0",
  ]
}

test "a handful that's falling doesn't land in the next day's round" {
  tab = open_shop()
  tab.key_down("space")
  wait(2s)
  tab.key_up("space")
  choose_day(tab, "Friday")
  tab.click("Give up")
  wait(2s)
  expect tab.texts(css(".tally .figure")) == ["0/2", "0"] and marked(tab, "unknown").size == 20
}

test "choosing a day while the first handful falls asks first, and the handful counts" {
  tab = open_shop()
  gather(tab, 1, 4)
  tab.key_up("space")
  choose_day(tab, "Friday")
  tab.click("Keep going")
  expect tab.texts(css(".tally .figure")) == ["0/1", "1"] and marked(tab, "good").size == 4
}

test "choosing a day while the winning handful falls keeps the score, and has nothing to ask" {
  tab = open_shop()
  let_go_of_winning_handful(tab)
  choose_day(tab, "Friday")
  expect tab.texts(css(".reading")) == ["Friday"] and tab.texts(css(".best")) == ["best 3"]
}

test "a best score outlasts a reload, which opens the first unfinished day" {
  tab = open_shop()
  _ = cut(tab, 1, 8)
  expect tab.count(css(".best")) == 0
  _ = halve(tab)
  tab.reload()
  expect tab.texts(css(".day"))[..2]
    == ["Monday 1 fake in 8 · par 3 best 4", "Tuesday 1 fake in 16 · par 4"]
  expect tab.count(css(".won")) == 2 and tab.count(css(".missed")) == 1
  expect tab.texts(css(".reading")) == ["Tuesday"] and marked(tab, "unknown").size == 16
}

test "two tabs play their own rounds, and keep the better score" {
  set_time_limit(120s)
  slower = open_shop()
  quicker = open_page()
  _ = cut(slower, 1, 8)
  _ = halve(quicker)
  expect slower.texts(css(".tally .figure")) == ["0/1", "1"]
  _ = halve(slower)
  for tab in [slower, quicker] { expect tab.texts(css(".best")) == ["best 3"] }
}

test "a ledger that can't be read starts the week afresh" {
  tab = open_shop()
  tab.store(:local, "ledger", `{"fewest_drops": {"monday": -3}}`)
  tab.reload()
  expect tab.texts(css(".reading")) == ["Monday"] and tab.count(css(".best")) == 0
}

test "a day's fakes aren't always in the same place" {
  tab = open_shop()
  var rings = Set<Bool>()
  for _ in 0..20 {
    rings.add(cut(tab, 1, 4))
    if rings.size == 2 { break }
    choose_day(tab, "Monday")
    tab.click("Give up")
  }

  expect rings.size == 2
}

test "a lucky drop is under par, and a worse round afterward leaves its stars and its best" {
  set_time_limit(120s)
  tab = open_shop()
  while not cut(tab, 3, 1) {
    choose_day(tab, "Monday")
    tab.click("Give up")
  }

  wait(2s)
  expect tab.texts(css(".news")) == ["The fake was coin 3. You took 1 drop, and par is 3."]
  expect tab.texts(css(".dial text")) == ["2 under par!", "1 drop"]
  expect tab.count(css(".star.earned")) == 3
  expect tab.texts(css(".tally:last-child text")) == ["1", "drop"]

  tab.click("Monday again")
  waste(tab, 3)
  _ = halve(tab)
  expect tab.texts(css(".dial text")) == ["3 over par", "6 drops"]
  expect tab.count(css(".star.earned")) == 1
  expect tab.count(css(".won")) == 3 and tab.texts(css(".best")) == ["best 1"]
}

test "the README's three drops solve Monday, wherever the fake is" {
  set_time_limit(240s)
  tab = open_shop()
  var fakes = Set<Int>()
  while fakes.size < 8 {
    for size in [4, 2, 1] {
      silver = marked(tab, "unknown")
      expect silver.size == 2 * size
      _ = cut(tab, silver[0], size)
    }

    wait(2s)
    [fake] = marked(tab, "fake") else panic("Monday has one fake")
    expect tab.texts(css(".news")) == ["The fake was coin {fake}. You took 3 drops, and par is 3."]
    fakes.add(fake)
    tab.click("Monday again")
  }
}
