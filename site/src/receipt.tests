import test_tabs { css, role }
import ./player { choose_day, cut, figures, halve, numbers_in, open_shop }

with test_tabs

test "the receipt starts empty, and the page states the number of fakes" {
  tab = open_shop()
  expect tab.has_text(css(".news"), "One of these 8 coins is a fake.")
  expect tab.is_visible("None yet. Each handful is noted here.")
  expect figures(tab) == [
    "Coins cleared: 0 of 7",
    "Fakes exposed: 0 of 1",
    "Possible answers: 8",
    "Coins a second: 1.2",
  ]
  expect tab.texts(css(".tally .figure")) == ["0/1", "0"]
}

test "a drop is reported, counted, and drawn across its own coins" {
  (first, size) = each((7, 3), (2, 5))
  tab = open_shop()
  rang_false = cut(tab, first, size)
  (ring, shape) = if rang_false { ("false", "jagged") } else { ("true", "clean") }
  (dropped, others) = if first == 7 { ("7, 8 and 1", "2–6") } else { ("2–6", "1, 7 and 8") }
  sentence = "A {ring} ring from coins {dropped}."
  expect tab.texts(css(".news strong")) == [sentence] and tab.is_visible(role(:img, sentence))
  expect tab.has_text(css(".news"), "That clears coins {others}.") == rang_false

  for number in 1..=8 {
    expected = if (2 <= number <= 6) == (first == 2) { shape } else { "left-out" }
    expect tab.count(css(".receipt li g:nth-child({number}) .{expected}")) == 1
    placement = tab.attribute(css(".receipt li g:nth-child({number})"), "transform") else ""
    expect numbers_in(placement)[0] == 30.0 * F64(number - 1)
  }

  suspects = if rang_false { size } else { 8 - size }
  expect figures(tab) == [
    "Coins cleared: {8 - suspects} of 7",
    "Fakes exposed: 0 of 1",
    "Possible answers: {suspects}",
    "Coins a second: 1.3",
  ]
  expect tab.count(css(".heading .unknown")) == suspects
  expect tab.texts(css(".tally .figure")) == ["0/1", "1"]
}

test "each mark heads its own coin's column, and each line keeps its own ring" {
  tab = open_shop()
  fake = halve(tab)
  expect tab.count(css(".heading .good")) == 7
  middle = [30.0 * F64(fake) - 15.0]
  expect numbers_in(tab.attribute(css(".heading .fake"), "cx") else "") == middle
  expect numbers_in(tab.attribute(css(".heading text", text: "{fake}"), "x") else "") == middle

  // Halving drops the first half of the suspects each time.
  for line, size in [4, 2, 1] {
    shape = if (fake - 1) % (2 * size) < size { "jagged" } else { "clean" }
    expect tab.count(css(".receipt li:nth-child({line + 1}) .{shape}")) == size
  }
}

test "the heading has a dot for each coin, and numbers just the odd ones if there are over 16" {
  (title, coin_count, numbers) = each(
    ("Tuesday", 16, "1 2 3 4 5 6 7 8 9 10 11 12 13 14 15 16"),
    ("Saturday", 19, "1 3 5 7 9 11 13 15 17 19"),
    ("Sunday", 24, "1 3 5 7 9 11 13 15 17 19 21 23"),
  )
  tab = open_shop()
  choose_day(tab, title)
  expect tab.count(css(".heading circle")) == coin_count
  expect tab.texts(css(".heading text")).join(" ") == numbers
}
