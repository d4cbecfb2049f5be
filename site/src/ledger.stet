// The fewest drops that the player has needed on each day, and the most purses solved in a run.
import json { Json }
import ./days { Day }

pub type Ledger { fewest_drops: Map<Text, Size> = Map(), pub readonly best_run: Size = 0 }
pub Ledger is Json

pub fn Ledger.new() -> Ledger { Ledger {} }

pub fn Ledger.best(self, day: Day) -> Size? { @fewest_drops.get(day.name) }

pub fn Ledger.enter(edit self, day: Day, drop_count: Size) {
  claim @best(day) == min(drop_count, old @best(day) else drop_count)
  claim every other: Day { other == day or @best(other) == (old self).best(other) }
  claim @best_run == old @best_run

  @fewest_drops[day.name] = min(drop_count, @best(day) else drop_count)
}

pub fn Ledger.enter_run(edit self, score: Size) {
  claim @best_run == max(score, old @best_run)
  claim every day: Day { @best(day) == (old self).best(day) }

  @best_run = max(score, @best_run)
}

pub fn Ledger.first_unfinished_day(self) -> Day {
  Day.all.first_where(day => @best(day) is none) else Day.monday
}
