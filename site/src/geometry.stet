// Where things are in the picture.
import math { tau }
import ./track { Track, spacing }

pub data Point { x: F64, y: F64 }

pub const width = 600.0
pub const height = 846.0
pub const hub = Point { x: 300.0, y: 286.0 }
pub const rail_radius = 262.0
pub const pan_floor = 626.0
pub const counter_level = 712.0

// Fakes are nailed to the counter's front, below the ripple and a run's plate.
pub const nail_level = 813.0

// Coins are as large as they can be while leaving a gap between them.
pub fn coin_radius(coin_count: Size) -> F64 { min(37.0, 650.0 / F64(coin_count)) }

// The coins roll between the rail and a slate wheel, as the balls of a bearing do.
pub fn slate_radius(coin_count: Size) -> F64 { rail_radius - 2.0 * coin_radius(coin_count) }

// How many laps the track has made, clockwise.
pub fn laps(track: Track) -> F64 { F64(track.distance) / F64(spacing * track.coin_count) }

// How far short of the trap a coin starts, in laps.
pub fn starting_place(coin: Size, coin_count: Size) -> F64 { F64(coin + 1) / F64(coin_count) }

// The point at this distance from the hub that's `place` laps short of the trap.
pub fn on_wheel(place: F64, radius: F64) -> Point {
  Point { x: hub.x + radius * (place * tau).sin(), y: hub.y + radius * (place * tau).cos() }
}

pub fn Point.text(self) -> Text { "{@x.to_fixed(1)} {@y.to_fixed(1)}" }
