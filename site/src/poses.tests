import ./days { Day }
import ./track { spacing }

test "on every day and lap, the coin that the trap catches is the one drawn at the arrow" {
  coin_count = each(Day.all).coin_count
  var track = Track(coin_count)
  track.roll(each(0, 1, 5000) * coin_count * spacing)
  for coin in 0..coin_count {
    track.roll(spacing - 1)
    track.open()
    center = pose_of(coin, track, 1000, none).center
    expect (center.x - 300.0).abs() < 0.01 and center.y > 500.0
    track.roll(1)
    expect track.caught()?.coins() == [coin]
    track.close()
  }
}
