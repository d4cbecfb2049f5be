import ./days { Day }
import ./track { spacing }

test "on every day and lap, the coin that the trap catches is the one drawn at the arrow" {
  coin_count = each(Day.all).coin_count
  var track = Track(coin_count)
  track.roll(each(0, 1, 5000) * coin_count * spacing)
  for coin in 0..coin_count {
    track.roll(spacing - 1)
    track.open()
    center = off_nail(coin, track, none, 1000, none).center
    expect (center.x - 300.0).abs() < 0.01 and center.y > 500.0
    track.roll(1)
    expect track.caught([])?.coins() == [coin]
    track.close()
  }
}

test "a coin that follows an empty place falls from the arrow, and leaves no gap in the pan" {
  var track = Track(10)
  track.roll(9 * spacing)
  track.open()
  track.roll(3 * spacing)
  expect off_nail(1, track, track.caught([0]), 1000, none).center == Point { x: 300.0, y: 511.0 }
  track.roll(spacing / 2)
  expect [9, 1].map(coin => off_nail(coin, track, track.caught([0]), 1000, none).center)
    == [Point { x: 275.5, y: 603.0 }, Point { x: 324.5, y: 603.0 }]
}
