// The fewest drops that the player has needed on each day.
import json { Json }
import ./days { Day }

pub type Ledger { fewest_drops: Map<Text, Size> = Map() }
pub Ledger is Json

pub fn Ledger.new() -> Ledger { Ledger {} }

pub fn Ledger.best(self, day: Day) -> Size? { @fewest_drops.get(day.name) }

pub fn Ledger.enter(edit self, day: Day, drop_count: Size) {
  claim @best(day) == min(drop_count, old @best(day) else drop_count)
  claim every other: Day { other == day or @best(other) == (old self).best(other) }

  @fewest_drops[day.name] = min(drop_count, @best(day) else drop_count)
}

pub fn Ledger.first_unfinished_day(self) -> Day {
  Day.all.first_where(day => @best(day) is none) else Day.monday
}
