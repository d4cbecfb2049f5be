import test_tabs { css, wait }
import ./helpers { run_with_fakes }
import ./player {
  accounts, choose_day, choose_run, cut, day_dealt, end_run, figure, figures, gather, halve,
  let_go_of_winning_handful, marked, nailed, open_kept_run, open_run, open_shop, solve_by_hints,
  standing, till_roll, times_asked, waste,
}

with test_tabs

test "each purse pays in, and unused drops carry over, until the accounts are closed" {
  set_time_limit(120s)
  tab = open_run()
  expect day_dealt(tab) == "Monday" and marked(tab, "unknown").size == 8
  expect standing(tab) == "Week 1 · Score 0 · 8 drops left"
  expect tab.texts(css("[aria-current=true]")) == ["Your run Week 1 · Monday"]
  fake = halve(tab)
  expect standing(tab) == "Week 1 · Score 1 · 5 drops left"
  expect tab.texts(css(".news"))
    == ["The fake was coin {fake}. You took 3 drops, and have 5 left. Tuesday pays 4."]
  expect tab.texts(css(".dial text")) == ["Tuesday pays", "+4", "drops"]
  expect tab.texts(css(".next-steps button")) == ["On to Tuesday"] and tab.count(css(".star")) == 0

  tab.press("space")
  expect day_dealt(tab) == "Tuesday" and standing(tab) == "Week 1 · Score 1 · 9 drops left"
  expect figures(tab) == [
    "Coins cleared: 0 of 15",
    "Fakes exposed: 0 of 1",
    "Possible answers: 16",
    "Coins a second: 1.9",
  ]
  _ = halve(tab, coin_count: 16)
  tab.click("On to Wednesday")
  expect day_dealt(tab) == "Wednesday" and standing(tab) == "Week 1 · Score 2 · 11 drops left"
  expect tab.name_of(css(".machine")).ends_with("Week 1 · Score 2 · 11 drops left")
  expect tab.texts(css(".best-run")) == ["best 2"] and tab.count(css(".best, .stars")) == 0

  end_run(tab)
  expect accounts(tab) == ["1 Monday 3 3", "1 Tuesday 4 4", "1 Wednesday 6 0"]
  expect figures(tab) == ["Drops to start: 5", "Drops left: 11", "Purses solved: 2", "Best run: 2"]
  expect tab.texts(css(".news"))
    == ["You’ve shut up shop. You solved 2 purses, and your best is 2."]
  tab.click("Start a new run")
  expect day_dealt(tab) == "Monday" and standing(tab) == "Week 1 · Score 0 · 8 drops left"
  end_run(tab)
  expect tab.texts(css(".news"))
    == ["You’ve shut up shop. You solved 0 purses, and your best is 2."]
  expect figures(tab) == ["Drops to start: 5", "Drops left: 8", "Purses solved: 0", "Best run: 2"]
}

test "three drops look like danger, and a purse that's solved with the last one counts" {
  set_time_limit(120s)
  tab = open_run()
  waste(tab, 4)
  expect tab.count(css(".running-out")) == 0
  waste(tab, 1)
  expect tab.texts(css(".running-out text")) == ["3", "drops left"]
  _ = halve(tab)
  expect standing(tab) == "Week 1 · Score 1 · 0 drops left"
  tab.click("On to Tuesday")
  expect day_dealt(tab) == "Tuesday" and standing(tab) == "Week 1 · Score 1 · 4 drops left"
  expect tab.count(css(".running-out")) == 0
}

test "a handful is paid for as it's let go, and an empty or interrupted press is free" {
  tab = open_run()
  tab.press("space")
  gather(tab, 1, 2)
  tab.hide()
  tab.show()
  tab.key_up("space")
  gather(tab, 5, 2)
  expect standing(tab) == "Week 1 · Score 0 · 8 drops left"
  tab.key_up("space")
  expect standing(tab) == "Week 1 · Score 0 · 7 drops left" and till_roll(tab).is_empty()
}

test "choosing the run asks first in a round, has no hints, and is set aside without a question" {
  tab = open_shop()
  choose_day(tab, "Thursday")
  _ = cut(tab, 1, 3)
  thursday = (till_roll(tab), marked(tab, "good"))
  choose_run(tab)
  tab.click("Keep going")
  expect (till_roll(tab), marked(tab, "good")) == thursday and day_dealt(tab) == "Thursday"
  expect tab.texts(css(".run strong")) == ["Start a run"] and standing(tab) == ""

  choose_run(tab)
  tab.click("Give up")
  _ = cut(tab, 1, 4)
  tab.press("h")
  expect marked(tab, "hinted").is_empty() and tab.is_disabled("Hint")
  expect standing(tab) == "Week 1 · Score 0 · 7 drops left"
  monday = (till_roll(tab), marked(tab, "good"))

  choose_day(tab, "Friday")
  tab.press("h")
  expect day_dealt(tab) == "Friday" and not marked(tab, "hinted").is_empty()
  choose_run(tab)
  expect (till_roll(tab), marked(tab, "good")) == monday and monday.0.size == 1
  expect standing(tab) == "Week 1 · Score 0 · 7 drops left" and marked(tab, "hinted").is_empty()
}

test "a run that's set aside while its winning handful falls has the purse, and the best" {
  tab = open_run()
  let_go_of_winning_handful(tab)
  choose_day(tab, "Friday")
  expect tab.texts(css(".best-run")) == ["best 1"] and tab.count(css(".best")) == 0
  choose_run(tab)
  expect standing(tab) == "Week 1 · Score 1 · 5 drops left" and tab.is_visible("On to Tuesday")
}

test "a run that comes back doesn't repeat another day's lesson" {
  tab = open_run()
  waste(tab, 1)
  choose_day(tab, "Tuesday")
  _ = cut(tab, 1, 8)
  choose_run(tab)
  tab.click("Give up")
  expect tab.texts(css(".news")) == ["A false ring from all 8 coins."]
}

test "choosing the run that's being played deals nothing, and half speed is allowed" {
  tab = open_run()
  _ = cut(tab, 1, 4)
  before = (till_roll(tab), marked(tab, "next"), standing(tab))
  choose_run(tab)
  expect (till_roll(tab), marked(tab, "next"), standing(tab)) == before
  tab.press("s")
  expect figure(tab, "Coins a second") == "0.7"
}

test "the shop closes when the last drop leaves the purse unsolved, and the trap stays shut" {
  set_time_limit(120s)
  tab = open_run()
  waste(tab, 7)
  _ = cut(tab, 1, 4)
  expect tab.texts(css("#trap")) == ["No more drops"]
  for _ in 0..2 {
    tab.key_down("space")
    expect tab.count(css(".trap.open")) == 0
    wait(2s)
    tab.key_up("space")
  }

  expect tab.texts(css(".news"))
    == ["The drops have run out. You solved 0 purses, and your best is 0."]
  expect tab.texts(css(".sign text")) == ["CLOSED", "0 purses solved"]
  expect marked(tab, "good").size == 4 and marked(tab, "fake").is_empty()
  expect accounts(tab) == ["1 Monday 3 8"] and standing(tab) == "Week 1 · Score 0 · 0 drops left"
  tab.reload()
  expect times_asked(tab) == 0 and day_dealt(tab) == "Monday" and standing(tab) == ""
  expect marked(tab, "unknown").size == 8
  choose_run(tab)
  expect standing(tab) == "Week 1 · Score 0 · 8 drops left"
}

test "a player who decides not to end the run loses nothing, and pays nothing for the pan" {
  tab = open_run()
  gather(tab, 1, 2)
  tab.click("End the run…")
  tab.key_up("space")
  tab.click("Keep going")
  expect standing(tab) == "Week 1 · Score 0 · 8 drops left"
  _ = cut(tab, 1, 4)
  expect standing(tab) == "Week 1 · Score 0 · 7 drops left"
}

test "ending the run while the winning handful falls counts that purse" {
  set_time_limit(120s)
  tab = open_run()
  let_go_of_winning_handful(tab)
  end_run(tab)
  wait(2s)
  expect tab.texts(css(".sign text")) == ["CLOSED", "1 purse solved"]
  expect accounts(tab) == ["1 Monday 3 3"] and tab.texts(css(".best-run")) == ["best 1"]
}

test "the question about giving up says where the player will go" {
  tab = open_shop()
  choose_day(tab, "Thursday")
  _ = cut(tab, 1, 3)
  choose_day(tab, "Friday")
  expect tab.is_visible("Give up on this purse?")
  expect tab.is_visible("You’ll start Friday with new coins.")
  tab.click("Keep going")
  choose_run(tab)
  expect tab.is_visible("You’ll start a run.")
  tab.click("Give up")
  choose_day(tab, "Thursday")
  _ = cut(tab, 1, 3)
  choose_run(tab)
  expect tab.is_visible("You’ll go back to your run.")
}

test "a solved Sunday leads back to the run that was set aside, with no question" {
  set_time_limit(180s)
  tab = open_run()
  waste(tab, 1)
  choose_day(tab, "Sunday")
  _ = solve_by_hints(tab)
  expect tab.texts(css(".next-steps button")) == ["Sunday again", "Back to your run"]
  tab.press("space")
  expect day_dealt(tab) == "Monday" and standing(tab) == "Week 1 · Score 0 · 7 drops left"
  expect till_roll(tab).size == 1 and tab.count(css("dialog[open]")) == 0
  expect tab.texts(css(".news")) == ["A false ring from all 8 coins."]
}

test "the last drop is counted in the singular, under the red lamp and to a screen reader" {
  set_time_limit(120s)
  tab = open_run()
  waste(tab, 7)
  expect tab.texts(css(".running-out text")) == ["1", "drop left"]
  expect tab.name_of(css(".machine"))
    == "8 coins roll round a track, over a trap. Week 1 · Score 0 · 1 drop left"
}

test "one lucky drop solves the second Sunday, and the third week's Monday pays 1" {
  set_time_limit(120s)
  tab = open_kept_run(run_with_fakes(13, [0, 1, 2, 3]))
  expect standing(tab) == "Week 2 · Score 13 · 19 drops left"
  expect not cut(tab, 5, 20) and nailed(tab) == [1, 2, 3, 4]
  expect tab.texts(css(".news"))
    == ["A true ring from coins 5–24. That clears coins 5–24, and exposes coins 1–4!"]
  wait(2s)
  expect tab.texts(css(".news"))
    == ["The fakes were coins 1–4. You took 1 drop, and have 18 left. Monday pays 1."]
  expect tab.texts(css(".dial text")) == ["Monday pays", "+1", "drop"]
  tab.click("On to Monday")
  expect standing(tab) == "Week 3 · Score 14 · 19 drops left"
}
