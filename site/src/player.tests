// What a player does and sees, for the page's tests.
import test_tabs { BrowserTab, css }
import ./geometry { Point }

// A coin's transform begins "translate(X Y)".
pub fn center_of_coin(tab: BrowserTab, number: Int) -> Point {
  numbers = numbers_in(tab.attribute(css(".machine .coin", text: "{number}"), "transform") else "")
  Point { x: numbers[0], y: numbers[1] }
}

pub fn numbers_in(text: Str) -> List<F64> {
  text.replace("(", " ").replace(")", " ").split(' ').list().filter_map(word => word.to_float())
}

// This allows for the few frames by which a test may be early or late.
pub fn is_near(point: Point, x: F64, y: F64) -> Bool { (point.x - x).hypot(point.y - y) < 12.0 }
