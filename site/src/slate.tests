import test_tabs { BrowserTab, css, wait }
import ./geometry { Point }
import ./player { center_of_coin, cut, numbers_in, open_shop }

with test_tabs

fn bearing(point: Point) -> F64 { (point.y - 286.0).atan2(point.x - 300.0) }

// The coins that have a corner of the zigzag between them and the hub, as the wheel now stands.
fn underlined(tab: BrowserTab) -> List<Int> {
  turn = numbers_in(tab.attribute(css(".slate"), "transform") else "")[0] / 360.0 * tau
  path = numbers_in(tab.attribute(css(".clue"), "d") else "")
  corners =
    List.filled_by(path.size / 2, i => bearing(Point { x: path[2 * i], y: path[2 * i + 1] }) + turn)
  [1, 2, 3, 4, 5, 6, 7, 8].filter(number => {
    coin = bearing(center_of_coin(tab, number))
    corners.any(corner => (corner - coin).cos() > 0.998)
  })
}

test "a zigzag runs beside the coins that rang false, and turns with them" {
  tab = open_shop()
  expect tab.count(css(".clue")) == 0
  suspects: List<Int> = if cut(tab, 3, 4) { [3, 4, 5, 6] } else { [1, 2, 7, 8] }
  _ = cut(tab, 7, 4)
  for _ in 0..2 {
    wait(2s)
    expect underlined(tab) == suspects
  }
}
