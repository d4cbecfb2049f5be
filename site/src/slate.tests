import test_tabs { BrowserTab, css, wait }
import ./geometry { Point }
import ./helpers { wednesday_run }
import ./player {
  center_of_coin, choose_day, cut, marked, numbers_in, on_track, open_kept_run, open_shop,
}

with test_tabs

// A zigzag as it's drawn: the coins that it runs beside, and the band round the hub that it's in.
data Zigzag { coins: List<Int>, inner: F64, outer: F64, chalk_width: F64 }

fn bearing(point: Point) -> F64 { (point.y - 286.0).atan2(point.x - 300.0) }

fn from_hub(point: Point) -> F64 { (point.y - 286.0).hypot(point.x - 300.0) }

// A zigzag is beside a coin if it has a corner between it and the hub, as the wheel now stands.
fn zigzags(tab: BrowserTab) -> List<Zigzag> {
  turn = numbers_in(tab.attribute(css(".slate"), "transform") else "")[0] / 360.0 * tau
  numbers = List.filled_by(tab.count(css(".machine .coin")), coin => coin + 1)
  bearings = numbers.map(number => bearing(center_of_coin(tab, number)) - turn)
  rolling = on_track(tab)
  var drawn = List<Zigzag>()
  for place in 1..=tab.count(css(".clue")) {
    clue = css(".clue:nth-last-child({place})")
    chalk_width = numbers_in(tab.attribute(clue, "stroke-width") else "")[0]
    path = numbers_in(tab.attribute(clue, "d") else "")
    corners = List.filled_by(path.size / 2, i => Point { x: path[2 * i], y: path[2 * i + 1] })
    coins = rolling.filter(
      number => corners.any(corner => (bearing(corner) - bearings[number - 1]).cos() > 0.998)
    )
    reaches = corners.map(from_hub).sorted()
    drawn.push(Zigzag { coins, inner: reaches[0], outer: reaches[reaches.size - 1], chalk_width })
  }

  drawn
}

fn underlined(drawn: [Zigzag]) -> List<List<Int>> { drawn.map(one => one.coins).sorted() }

fn crosses(one: Zigzag, other: Zigzag) -> Bool { one.coins.any(coin => other.coins.has(coin)) }

// Each is jagged, is on the part of the slate that the dial leaves bare, and touches no other.
fn expect_legible(tab: BrowserTab, drawn: [Zigzag]) {
  dial_edge = numbers_in(tab.attribute(css(".enamel"), "r") else "")[0]
  slate_edge = numbers_in(tab.attribute(css(".stone"), "r") else "")[0]
  for index, one in drawn {
    expect one.outer - one.inner > 1.0 and one.chalk_width > 1.0
    expect dial_edge < one.inner - one.chalk_width and one.outer + one.chalk_width < slate_edge
    for other in drawn[..index] {
      if crosses(one, other) {
        expect max(one.inner - other.outer, other.inner - one.outer) > one.chalk_width
      }
    }
  }
}

test "a zigzag runs beside the coins that rang false, and turns with them" {
  tab = open_shop()
  expect tab.count(css(".clue")) == 0
  suspects: List<Int> = if cut(tab, 3, 4) { [3, 4, 5, 6] } else { [1, 2, 7, 8] }
  _ = cut(tab, 7, 4)
  for _ in 0..2 {
    wait(2s)
    expect underlined(zigzags(tab)) == [suspects]
  }
}

fn numbers_from(first: Int, size: Size, purse: Int) -> List<Int> {
  List.filled_by(size, place => (first - 1 + place) % purse + 1)
}

test "a zigzag reaches across an empty place, to the last coin of its handful" {
  tab = open_kept_run(wednesday_run())
  expect cut(tab, 8, 1) and cut(tab, 7, 6)
  wait(2s)
  expect underlined(zigzags(tab)) == [[1, 2, 3, 7, 9, 10]]
}

// Wednesday has the smallest slate, and Sunday the largest.
test "zigzags that all cross are each drawn in a lane of their own" {
  set_time_limit(120s)
  (title, purse, fakes, zigzag_count) = each(("Wednesday", 10, 2, 10), ("Sunday", 24, 4, 7))
  tab = open_shop()
  choose_day(tab, title)

  // A handful that leaves out fewer coins than there are fakes rings false, whatever the deal.
  size = purse - fakes + 1
  var dropped = List<List<Int>>()
  for first in reverse 1..=zigzag_count {
    expect cut(tab, first, size)
    dropped.push(numbers_from(first, size, purse).sorted())
  }

  wait(2s)
  drawn = zigzags(tab)
  expect underlined(drawn) == dropped.sorted()
  expect_legible(tab, drawn)
}

// What a player would chalk: each false handful that no exposed fake explains, without the good
// coins at its ends, unless another of those is inside it.
fn worth_chalking(false_handfuls: [List<Int>], good: [Int], fakes: [Int]) -> List<List<Int>> {
  var stretches = List<List<Int>>()
  for handful in false_handfuls {
    if handful.any(coin => fakes.has(coin)) { continue }
    var stretch = copy handful
    while good.has(stretch[0]) { stretch.remove(0) }
    while good.has(stretch[stretch.size - 1]) { stretch.remove(stretch.size - 1) }
    stretch.sort()
    if not stretches.has(stretch) { stretches.push(stretch) }
  }

  stretches.filter(one => stretches.count(other => other.all(coin => one.has(coin))) == 1).sorted()
}

test "several zigzags follow a round, as they cross, shrink and are explained" {
  set_time_limit(120s)
  tab = open_shop()
  choose_day(tab, "Saturday")
  var false_handfuls = List<List<Int>>(), have_crossed = false

  // These handfuls of four overlap, so that every fake is in two. Single suspects follow them.
  var firsts: List<Int> = [1, 7, 13, 19, 5, 11, 17, 3, 9, 15]
  while marked(tab, "unknown").first() is some(suspect) {
    (first, size) = if firsts.is_empty() { (suspect, 1) } else { (firsts.remove(0), 4) }
    fakes = marked(tab, "fake")
    handful = numbers_from(first, 19, 19).filter(coin => not fakes.has(coin))[..size]
    if cut(tab, handful[0], size) { false_handfuls.push(handful) }
    wait(1500ms)
    drawn = zigzags(tab)
    expect underlined(drawn)
      == worth_chalking(false_handfuls, marked(tab, "good"), marked(tab, "fake"))
    expect_legible(tab, drawn)
    if drawn.any(one => drawn.count(other => crosses(one, other)) > 1) { have_crossed = true }
  }

  expect have_crossed and tab.count(css(".clue")) == 0
}
