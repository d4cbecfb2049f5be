import test_tabs { css, wait }
import ./player { cut, gather, let_go, open_shop, wait_for_coin }

with test_tabs

test "the dial follows the odds as coins gather, up to the whole purse" {
  tab = open_shop()
  expect tab.texts(css(".dial text")) == ["Monday", "1 fake · par 3"]
  gather(tab, 1, 2)
  expect tab.texts(css(".dial text")) == ["25% false", "likely true"]
  expect (tab.attribute(css(".needle"), "style") else "").contains("rotate: -40deg")
  wait_for_coin(tab, 5)
  expect tab.texts(css(".dial text")) == ["50% false", "an even cut!"]
  wait(12s)
  expect tab.texts(css(".dial text")) == ["100% false", "sure to ring false"]
  expect tab.is_visible("Let go to drop 8 coins")
  tab.key_up("space")
  wait(1s)
  expect tab.texts(css(".news")) == ["A false ring from all 8 coins. That was certain already."]
}

test "the dial allows for what earlier drops have shown" {
  tab = open_shop()
  rang_false = cut(tab, 1, 4)
  gather(tab, 8, 4)
  expect tab.texts(css(".reading")) == [if rang_false { "75% false" } else { "25% false" }]
}

test "a handful that the dial is sure of rings as it said" {
  tab = open_shop()
  is_in_middle = cut(tab, 3, 4)
  for (first, has_fake) in [(3, is_in_middle), (7, not is_in_middle)] {
    gather(tab, first, 4)
    expect tab.texts(css(".dial text"))
      == if has_fake {
        ["100% false", "sure to ring false"]
      } else {
        ["0% false", "sure to ring true"]
      }

    expect let_go(tab) == has_fake
  }
}
