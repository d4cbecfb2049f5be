import random
import test_tabs { BrowserTab, css, open_tab, wait }
import ./player { center_of_coin, is_near, marked, open_shop, wait_for_coin }

with test_tabs

fn is_open(tab: BrowserTab) -> Bool { tab.count(css(".trap.open")) == 1 }

// With one fake, dropping coins 1 to 3 clears either them or all the others.
fn has_dropped_three(tab: BrowserTab) -> Bool { marked(tab, "good") is [1, 2, 3] | [4, 5, 6, 7, 8] }

test "holding Space gathers coins in the pan, and letting go drops them" {
  tab = open_tab("/")
  tab.key_down("space")
  expect is_open(tab) and tab.is_visible("Keep holding…")
  wait_for_coin(tab, 4)
  tab.key_repeat("space")
  wait(300ms)
  expect tab.is_visible("Let go to drop 3 coins") and marked(tab, "unknown").size == 8
  expect is_near(center_of_coin(tab, 1), 251.0, 603.0)
    and is_near(center_of_coin(tab, 3), 349.0, 603.0)
  tab.key_up("space")
  wait(500ms)
  expect not is_open(tab) and has_dropped_three(tab)
}

test "Enter or Space holds the button when it has the focus" {
  held = each("enter", "space")
  tab = open_tab("/")
  tab.focus(css("#trap"))
  tab.key_down(held)
  wait_for_coin(tab, 4)
  tab.key_up(held)
  wait(500ms)
  expect has_dropped_three(tab)
}

test "a pointer that slides off the button still drops the coins when it's let go" {
  tab = open_tab("/")
  tab.hover(css("#trap"))
  tab.pointer_down()
  wait_for_coin(tab, 4)
  tab.point_at(css(".machine"), 300.0, 300.0)
  expect is_open(tab)
  tab.pointer_up()
  wait(500ms)
  expect has_dropped_three(tab)
}

test "a press that catches no coin drops nothing" {
  tab = open_tab("/")
  tab.press("space")
  wait(2s)
  expect not is_open(tab) and marked(tab, "unknown").size == 8
}

test "a click doesn't close a trap that a key is holding open" {
  tab = open_tab("/")
  tab.key_down("space")
  wait_for_coin(tab, 2)
  tab.click(css("#trap"))
  wait_for_coin(tab, 4)
  tab.key_up("space")
  wait(500ms)
  expect has_dropped_three(tab)
}

test "leaving the tab in the middle of a cut puts the coins back" {
  tab = open_tab("/")
  tab.key_down("space")
  wait_for_coin(tab, 4)
  tab.hide()
  tab.show()
  tab.key_repeat("space")
  expect not is_open(tab)
  tab.key_up("space")
  wait(500ms)
  expect marked(tab, "unknown").size == 8
}

test "a touch that's interrupted puts the coins back" {
  tab = open_tab("/")
  tab.finger_down(css("#trap"), 100.0, 20.0)
  wait(1s)
  expect tab.is_visible("Let go to drop 1 coin")
  tab.cancel_touch()
  wait(500ms)
  expect not is_open(tab) and marked(tab, "unknown").size == 8
}

test "pressing again while a handful is falling lands it, and starts the next cut" {
  tab = open_tab("/")
  tab.key_down("space")
  wait_for_coin(tab, 4)
  tab.key_up("space")
  tab.key_down("space")
  expect is_open(tab) and has_dropped_three(tab)
  wait_for_coin(tab, 6)
  expect tab.is_visible("Let go to drop 2 coins")
}

test "the focus moving to the button doesn't count as leaving the window" {
  tab = open_tab("/")
  tab.focus("Help")
  tab.hover(css("#trap"))
  tab.pointer_down()
  wait(1s)
  expect tab.is_visible("Let go to drop 1 coin")
}

test "a second finger doesn't end the first one's cut" {
  tab = open_tab("/")
  tab.finger_down(css("#trap"), 100.0, 20.0)
  tab.finger_down(css("#trap"), 200.0, 20.0, finger: 2)
  tab.finger_up(finger: 2)
  wait(2800ms)
  tab.finger_up()
  wait(500ms)
  expect has_dropped_three(tab)
}

test "the track doesn't leap ahead for the time that the tab was hidden" {
  tab = open_tab("/")
  wait(100ms)
  tab.hide()
  wait(3s)
  tab.show()
  wait(100ms)
  expect marked(tab, "next") == [1]
}

// While another mouse button is down, a browser sends a mouseup but no pointerup.
fn lift_left_button_of_two(tab: BrowserTab) { tab.fire_event(css("#trap"), "mouseup") }

test "letting go of the left button drops the coins, even while the right one is down" {
  tab = open_tab("/")
  tab.hover(css("#trap"))
  tab.pointer_down()
  wait_for_coin(tab, 4)
  lift_left_button_of_two(tab)
  wait_for_coin(tab, 6)
  tab.pointer_up()
  wait(500ms)
  expect has_dropped_three(tab)
}

type Input = space | enter | mouse

// Each step presses an input if that's up, and otherwise lets it go.
test "the trap is open just while whatever opened it is held" {
  set_time_limit(120s)
  tab = open_shop()
  tab.focus(css("#trap"))
  tab.hover(css("#trap"))
  var down = Set<Input>(), opener: Input? = none, rng = random.new(1)
  for _ in 0..500 {
    input = Input.all[rng.below(3)]
    is_press = not down.has(input)
    if is_press { down.add(input) } else { down.swap_remove(input) }
    if is_press and opener is none { opener = input }
    if not is_press and opener == input { opener = none }
    match (input, is_press) {
      (:mouse, true) => tab.pointer_down()
      (:mouse, false) => {
        if rng.below(2) == 0 {
          lift_left_button_of_two(tab)
          expect is_open(tab) == (opener is not none)
        }

        tab.pointer_up()
      }
      (_, true) => tab.key_down(input.name)
      (_, false) => tab.key_up(input.name)
    }

    expect is_open(tab) == (opener is not none)
  }
}
