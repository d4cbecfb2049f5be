// The week's seven purses, how fast they roll, and how a day is scored.

// `start_pace` is in hundredths of a coin each second.
pub table Day | title: Str  | coin_count: Size | fake_count: Size | par: Size | start_pace: Size {
  monday      | "Monday"    | 8                | 1                | 3         | 120
  tuesday     | "Tuesday"   | 16               | 1                | 4         | 190
  wednesday   | "Wednesday" | 10               | 2                | 6         | 190
  thursday    | "Thursday"  | 14               | 2                | 7         | 220
  friday      | "Friday"    | 20               | 2                | 8         | 260
  saturday    | "Saturday"  | 19               | 3                | 11        | 280
  sunday      | "Sunday"    | 24               | 4                | 15        | 300
}

const pace_added_by_drop = 14

// Much faster than this, and a single coin couldn't be cut out by hand.
const top_pace = 520

pub const spare_drops_for_two_stars = 2

pub fn Day.next(self) -> Day? { Day.all.get(Int(self) + 1) }

pub fn Day.pace(self, drop_count: Size) -> Size {
  min(@start_pace + drop_count * pace_added_by_drop, top_pace)
}

pub proof fn each_drop_speeds_the_track_up(day: Day, fewer: Size, more: Size) {
  require fewer < more

  claim 0 < day.pace(fewer) <= day.pace(more) <= top_pace
  claim day.pace(more) > day.pace(fewer) or day.pace(fewer) == top_pace
}

pub fn Day.stars(self, drop_count: Size) -> Size {
  if drop_count <= @par { return 3 }
  if drop_count <= @par + spare_drops_for_two_stars { 2 } else { 1 }
}
