import test_tabs { css, wait }
import ./player { choose_day, cut, figure, gather, halve, hinted_coins, marked, open_shop }
import ./words

with test_tabs

test "a hint shows an even cut until the next drop" {
  tab = open_shop()
  tab.click("Hint")
  expect marked(tab, "hinted") == [1, 2, 3, 4]
  expect tab.texts(css(".news strong")) == ["Try coins 1–4."]
  _ = cut(tab, 2, 1)
  expect marked(tab, "hinted").is_empty()
}

test "a hint doesn't carry over to another purse" {
  gives_up = each(false, true)
  tab = open_shop()
  if gives_up { _ = cut(tab, 1, 4) }
  tab.press("h")
  choose_day(tab, "Tuesday")
  if gives_up { tab.click("Give up") }
  expect marked(tab, "hinted").is_empty()
}

test "a hint in a round that was given up doesn't cost the next one its record" {
  tab = open_shop()
  _ = cut(tab, 1, 4)
  tab.press("h")
  choose_day(tab, "Monday")
  tab.click("Give up")
  _ = halve(tab)
  expect tab.texts(css(".best")) == ["best 3"]
}

test "a hint allows for a handful that's still falling" {
  tab = open_shop()
  gather(tab, 1, 4)
  tab.key_up("space")
  tab.press("h")
  wait(1s)
  expect marked(tab, "hinted") == marked(tab, "unknown")[..2]
}

test "a purse solved with a hint sets no record, but the next one does" {
  tab = open_shop()
  tab.press("h")
  _ = halve(tab)
  expect tab.has_text(css(".news"), "You had a hint, so this sets no record.")
  expect tab.count(css(".best")) == 0 and tab.is_disabled("Hint")
  tab.click("Monday again")
  _ = halve(tab)
  expect tab.texts(css(".best")) == ["best 3"]
}

test "the hints win Sunday within par, and every ring and mark fits the fakes that are exposed" {
  set_time_limit(180s)
  tab = open_shop()
  choose_day(tab, "Sunday")
  var rings = List<(List<Int>, Bool)>(), cleared = List<Int>(), exposed = List<Int>()
  while tab.is_enabled("Hint") {
    tab.press("h")
    coins = hinted_coins(tab)
    rings.push((coins, cut(tab, coins[0], coins.size)))
    cleared += marked(tab, "good")
    exposed += marked(tab, "fake")
  }

  wait(2s)
  fakes = marked(tab, "fake")
  expect fakes.size == 4 and marked(tab, "good").size == 20 and rings.size <= 15
  for (coins, rang_false) in rings { expect rang_false == coins.any(coin => fakes.has(coin)) }
  expect exposed.all(coin => fakes.has(coin)) and not cleared.any(coin => fakes.has(coin))
  expect tab.count(css(".receipt li")) == rings.size
  expect tab.texts(css(".news strong")) == [words.verdict(fakes.map(number => Size(number - 1)))]
  expect figure(tab, "Coins cleared") == "20 of 20" and figure(tab, "Fakes exposed") == "4 of 4"
  expect figure(tab, "Possible answers") == "1"
  expect tab.texts(css(".next-steps button")) == ["Sunday again", "Start a run"]
  tab.click(css(".next-steps .primary"))
  expect tab.texts(css(".reading")) == ["Monday"] and tab.texts(css(".stock .figure")) == ["8"]
}

test "the choice to mute is remembered" {
  tab = open_shop()
  tab.reload()
  expect tab.attribute("Mute", "aria-pressed") == "true"
  tab.click("Mute")
  expect tab.attribute("Mute", "aria-pressed") == "false"
}

test "half speed is remembered" {
  tab = open_shop()
  tab.click("Half speed")
  tab.reload()
  expect tab.attribute("Half speed", "aria-pressed") == "true"
  expect figure(tab, "Coins a second") == "0.6"
}

test "at half speed, two coins pass in the time that four would" {
  tab = open_shop()
  tab.click("Half speed")
  wait(4s)
  expect marked(tab, "next") == [3] and figure(tab, "Coins a second") == "0.6"
}

test "half speed earns the same stars and record" {
  tab = open_shop()
  tab.click("Half speed")
  _ = halve(tab)
  expect tab.attribute("Half speed", "aria-pressed") == "true"
  expect tab.texts(css(".dial text")) == ["Par!", "3 drops"] and tab.count(css(".star.earned")) == 3
  expect tab.texts(css(".day:has(.best)")) == ["Monday 1 fake in 8 · par 3 best 3"]
  expect tab.count(css(".won")) == 3
}
