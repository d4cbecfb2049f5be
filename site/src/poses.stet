// Where each coin is drawn.
import math { pi }
import ./flight { Flight, ends_at, lands_at, leaves_at }
import ./game { Game }
import ./geometry { Point }
import ./handful { Handful }
import ./track { Track }

// `spin` is how far the coin's rim has turned, in degrees.
pub data Pose { center: Point, radius: F64, spin: F64 = 0.0 }

const pan_width = 270.0
const radius_in_pan = 23.0
const counter_width = 400.0
const radius_on_counter = 27.0
const radius_on_nail = 30.0
const between_nails = 84.0

// A coin reaches the pan before the next one is caught, even at the top pace.
const milliseconds_to_pan = 180.0

// `caught` is the handful in the pan, and `speed` is the track's.
pub fn pose_of(coin: Size, game: Game, caught: Handful?, speed: Size) -> Pose {
  if game.round.evidence.nailed.find(coin) is some(nail) {
    return on_nail(nail, game.day.fake_count)
  }

  off_nail(coin, game.track, caught, speed, game.in_flight)
}

fn off_nail(coin: Size, track: Track, caught: Handful?, speed: Size, in_flight: Flight?) -> Pose {
  if caught is some(handful) and handful.place_of(coin) is some(place) {
    return dropping_to_pan(place, handful.coins(), track, speed)
  }

  home = on_track(coin, track)
  current = in_flight else return home
  flying(current.handful.place_of(coin) else return home, current, home)
}

// There's a nail for each of the day's fakes, and they're used from left to right.
fn on_nail(nail: Size, fake_count: Size) -> Pose {
  x = geometry.hub.x + between_nails * (F64(nail) - F64(fake_count - 1) / 2.0)
  Pose { center: Point { x, y: geometry.nail_level }, radius: radius_on_nail }
}

fn on_track(coin: Size, track: Track) -> Pose {
  radius = geometry.coin_radius(track.coin_count)
  orbit = geometry.rail_radius - radius
  place = geometry.starting_place(coin, track.coin_count) - geometry.laps(track)
  Pose { center: geometry.on_wheel(place, orbit), radius, spin: place * 360.0 * orbit / radius }
}

fn dropping_to_pan(place: Size, row: [Size], track: Track, speed: Size) -> Pose {
  radius = geometry.coin_radius(track.coin_count)
  at_trap = Pose { center: geometry.on_wheel(0.0, geometry.rail_radius - radius), radius }

  // The row shuffles along to make room as its newest coin falls.
  row_size = max(1.0, F64(row.size - 1) + fall_to_pan(row[row.size - 1], track, speed))
  between(at_trap, in_pan(place, row_size), fall_to_pan(row[place], track, speed))
}

fn fall_to_pan(coin: Size, track: Track, speed: Size) -> F64 {
  rolled = track.rolled_since_catch(coin) else panic("only an open trap has a catch")
  min(1.0, F64(rolled) / F64(speed) / milliseconds_to_pan)
}

fn flying(place: Size, current: Flight, home: Pose) -> Pose {
  row_size = F64(current.handful.size())
  var landed =
    in_row(place, row_size, geometry.counter_level - 18.0, radius_on_counter, counter_width)
  if current.age < lands_at {
    part = progress(current.age, 0, lands_at)
    return between(in_pan(place, row_size), landed, part * part)
  }

  if current.age < leaves_at {
    landed.center.y -= bounce(place, progress(current.age, lands_at, leaves_at))
    return landed
  }

  between(landed, home, (1.0 - (pi * progress(current.age, leaves_at, ends_at)).cos()) / 2.0)
}

// Neighbors bounce at different rates, so that a handful clatters.
fn bounce(place: Size, part: F64) -> F64 {
  bounces = F64(5 + place * 2 % 3)
  24.0 * (pi * bounces * part).sin().abs() * (1.0 - part).pow(4.0)
}

fn progress(age: Size, from: Size, to: Size) -> F64 { F64(age - from) / F64(to - from) }

fn in_pan(place: Size, row_size: F64) -> Pose {
  in_row(place, row_size, geometry.pan_floor - radius_in_pan, radius_in_pan, pan_width)
}

// The row is centered under the trap, and its coins overlap if they don't fit in `width`.
fn in_row(place: Size, row_size: F64, y: F64, radius: F64, width: F64) -> Pose {
  step = min(2.0 * radius + 3.0, width / row_size)
  x = geometry.hub.x + step * (F64(place) - (row_size - 1.0) / 2.0)
  Pose { center: Point { x, y }, radius }
}

fn between(from: Pose, to: Pose, part: F64) -> Pose {
  Pose {
    center: Point {
      x: mix(from.center.x, to.center.x, part),
      y: mix(from.center.y, to.center.y, part),
    },
    radius: mix(from.radius, to.radius, part),
    spin: to.spin,
  }
}

fn mix(from: F64, to: F64, part: F64) -> F64 { from + (to - from) * part }
