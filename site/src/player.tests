// What a player does and sees, for the page's tests.
import json
import test_tabs { BrowserTab, becomes_true, css, open_tab, wait }
import ./geometry { Point }
import ./keeper { storage_key }
import ./run { Run }

// The game plays the same with fewer frames, and is much quicker to test. Every tab has the same
// browser, and so the same scores, settings and run.
pub fn open_page() -> BrowserTab {
  tab = open_tab("/")
  tab.set_frame_rate(12)
  tab
}

// A test's first tab is also muted, unless it has a fake speaker.
pub fn open_shop() -> BrowserTab {
  tab = open_page()
  tab.press("m")
  tab
}

// A coin's transform begins "translate(X Y)".
pub fn center_of_coin(tab: BrowserTab, number: Int) -> Point {
  numbers = numbers_in(tab.attribute(css(".machine .coin", text: "{number}"), "transform") else "")
  Point { x: numbers[0], y: numbers[1] }
}

pub fn numbers_in(text: Str) -> List<F64> {
  text.replace("(", " ").replace(")", " ").split(' ').list().filter_map(word => word.to_float())
}

// This allows for the few frames by which a test may be early or late.
pub fn is_near(point: Point, x: F64, y: F64) -> Bool { (point.x - x).hypot(point.y - y) < 12.0 }

// Waits until this coin is the next to reach the trap.
pub fn wait_for_coin(tab: BrowserTab, number: Int) {
  expect becomes_true(30s, () => tab.texts(css(".coin.next")) == ["{number}"])
}

// Waits until the wheel is this many places into a lap. Place 3 passes the arrow at 3.0.
pub fn turn_wheel_to(tab: BrowserTab, places: F64) {
  place_count = F64(tab.count(css(".spoke")))
  expect becomes_true(30s, () => {
    laps = numbers_in(tab.attribute(css(".slate"), "transform") else "")[0] / 360.0
    places <= (laps - laps.floor()) * place_count < places + 0.3
  })
}

// The coins that are drawn between the rail and the slate.
pub fn on_track(tab: BrowserTab) -> List<Int> {
  List.filled_by(tab.count(css(".machine .coin")), coin => coin + 1).filter(number => {
    center = center_of_coin(tab, number)
    224.0 < (center.x - 300.0).hypot(center.y - 286.0) < 236.0
  })
}

// The coins that are drawn on the counter's front, from left to right. Just these have a nail.
pub fn nailed(tab: BrowserTab) -> List<Int> {
  numbers = List.filled_by(tab.count(css(".machine .coin")), coin => coin + 1)
  on_front = numbers.filter(number => center_of_coin(tab, number).y > 780.0)
  expect on_front == marked(tab, "fake:has(.nail)") and tab.count(css(".nail")) == on_front.size
  on_front.sorted_by(number => center_of_coin(tab, number).x)
}

pub fn marked(tab: BrowserTab, mark: Str) -> List<Int> {
  tab.texts(css(".machine .coin.{mark}")).filter_map(number => number.to_int())
}

// Looking at every frame makes a long game slow to test. This looks often enough to see each coin
// at the top pace.
fn glance_until(tab: BrowserTab, selector: Str, text: Str) {
  for _ in 0..200 {
    if tab.texts(css(selector)) == [text] { return }
    wait(160ms)
  }

  panic("{selector} never read {text}")
}

pub fn gather(tab: BrowserTab, first: Int, size: Int) {
  glance_until(tab, ".coin.next", "{first}")
  tab.key_down("space")
  glance_until(tab, "#trap", "Let go to drop {size.with_noun("coin", "coins")}")
}

// Drops `size` coins, starting with the one numbered `first`, and says whether they rang false.
pub fn cut(tab: BrowserTab, first: Int, size: Int) -> Bool {
  gather(tab, first, size)
  let_go(tab)
}

// Drops the coins that have been gathered, and says whether they rang false.
pub fn let_go(tab: BrowserTab) -> Bool {
  tab.key_up("space")
  wait(400ms)
  rang_false = tab.count(css(".ripple .jagged")) > 0
  expect rang_false == (tab.count(css(".ripple .clean")) == 0)
  rang_false
}

// Halves a purse that has one fake, until the first of its last two suspects is in the pan.
fn gather_last_suspect(tab: BrowserTab, coin_count: Int) -> Int {
  var first = 1, size = coin_count / 2
  while size > 1 {
    if not cut(tab, first, size) { first += size }
    size /= 2
  }

  gather(tab, first, 1)
  first
}

// Solves Monday's 8 coins or Tuesday's 16 at par, and returns the fake's number.
pub fn halve(tab: BrowserTab, coin_count: Int = 8, then_wait: Duration = 2s) -> Int {
  suspect = gather_last_suspect(tab, coin_count)
  fake = if let_go(tab) { suspect } else { suspect + 1 }
  wait(then_wait)
  fake
}

// Halves Monday, and returns while the third handful is still falling.
pub fn let_go_of_winning_handful(tab: BrowserTab) {
  _ = gather_last_suspect(tab, 8)
  tab.key_up("space")
}

pub fn choose_day(tab: BrowserTab, title: Str) { tab.click(css(".day", showing: title)) }

// The coins that the hint names, in the order that they'll reach the trap.
pub fn hinted_coins(tab: BrowserTab) -> List<Int> {
  (hinted, rolling) = (marked(tab, "hinted"), marked(tab, "unknown") + marked(tab, "good"))
  left_out = rolling.first_where(coin => not hinted.has(coin)) else panic("no hint is a whole lap")
  hinted.sorted_by(coin => (coin < left_out, coin))
}

// Drops what each hint names until the purse is solved, and returns its fakes.
pub fn solve_by_hints(tab: BrowserTab) -> List<Int> {
  while tab.is_enabled("Hint") {
    tab.press("h")
    coins = hinted_coins(tab)
    _ = cut(tab, coins[0], coins.size)
  }

  wait(2s)
  marked(tab, "fake")
}

// Each line names a drop's coins and its ring.
pub fn till_roll(tab: BrowserTab) -> List<Text> {
  List.filled_by(
    tab.count(css(".receipt li")),
    line => tab.name_of(css(".receipt li:nth-child({line + 1}) svg")),
  )
}

pub fn choose_run(tab: BrowserTab) { tab.click(css(".run")) }

pub fn open_run() -> BrowserTab {
  tab = open_shop()
  choose_run(tab)
  tab
}

// The week, the score and the drops left, as the machine shows them. It's empty on an ordinary day.
pub fn standing(tab: BrowserTab) -> Text {
  tab.texts(css(".plate"))
    .map(plate => "{plate} · {tab.texts(css(".stock text")).join(" ")}")
    .join("")
}

// The day that heads the till roll. The list has to mark it too, except in a run.
pub fn day_dealt(tab: BrowserTab) -> Text {
  day = tab.texts(css(".receipt h2")).join("").replace("’s drops", "")
  chosen = tab.texts(css(".day[aria-current=true] strong"))
  expect if standing(tab) == "" { chosen == [day] } else { chosen.is_empty() }
  day
}

// The lines at the foot of the till roll or the closing accounts, as in "Fakes exposed: 1 of 2".
pub fn figures(tab: BrowserTab) -> List<Text> {
  tab.texts(css(".receipt :is(dt, dd)")).chunks(2).map(line => line.join(": "))
}

pub fn figure(tab: BrowserTab, label: Str) -> Text {
  [found] = figures(tab).filter_map(line => copy line.strip_prefix("{label}: "))
    else panic("there isn't just one line for {label}")
  found
}

// Spends drops on Monday's whole purse, which tells nothing.
pub fn waste(tab: BrowserTab, drops: Int) {
  for _ in 0..drops {
    tab.key_down("space")
    glance_until(tab, "#trap", "Let go to drop 8 coins")
    expect let_go(tab)
  }
}

pub fn times_asked(tab: BrowserTab) -> Int {
  tab.browser_messages().count(it => it == "Leave site?")
}

pub fn end_run(tab: BrowserTab) {
  tab.click("End the run…")
  tab.click("End the run")
}

// Each line has a purse's week and day, and the drops that it paid and took.
pub fn accounts(tab: BrowserTab) -> List<Text> { tab.texts(css(".takings tbody tr")) }

pub fn open_kept_run(run: Run) -> BrowserTab {
  tab = open_shop()
  tab.store(:local, storage_key, json.encode(run))
  tab.reload()
  tab
}
