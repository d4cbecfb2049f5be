// Where each coin is drawn.
import ./geometry { Point }
import ./track { Track }

// `spin` is how far the coin's rim has turned, in degrees.
pub data Pose { center: Point, radius: F64, spin: F64 = 0.0 }

pub fn on_track(coin: Size, track: Track) -> Pose {
  radius = geometry.coin_radius(track.coin_count)
  orbit = geometry.rail_radius - radius
  place = geometry.starting_place(coin, track.coin_count) - geometry.laps(track)
  Pose { center: geometry.on_wheel(place, orbit), radius, spin: place * 360.0 * orbit / radius }
}
