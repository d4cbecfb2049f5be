// Puts coins and results into sentences.
import ./evidence { Drop, Evidence, Mark }
import ./handful { Handful }
import ./run { Run, week_of }

// A list with more parts than this is given as a count, to keep a report to a line or two.
const most_parts_listed = 4

// Numbers the coins from 1, and gives three or more in a row as a range, as in "1–4", "7", "8".
fn parts_of(coins: [Size]) -> List<Text> {
  var parts = List<Text>(), start: Size = 0
  for at, coin in coins {
    if coins.get(at + 1) == coin + 1 { continue }
    in_a_row = coins[start..at + 1]
    if in_a_row.size >= 3 {
      parts.push("{in_a_row[0] + 1}–{coin + 1}")
    } else {
      parts.append(in_a_row.map(one => "{one + 1}"))
    }

    start = at + 1
  }

  parts
}

// As in "coins 1–4 and 7", or just "9 coins" if the list would be long.
pub fn list_or_count(coins: [Size]) -> Text {
  if parts_of(coins).size > most_parts_listed { "{coins.size} coins" } else { list_in_full(coins) }
}

// As in "coins 1–4 and 7", however long the list is.
pub fn list_in_full(coins: [Size]) -> Text {
  require not coins.is_empty()

  var parts = parts_of(coins)
  noun = if coins.size == 1 { "coin" } else { "coins" }
  last = parts.remove(parts.size - 1)
  if parts.is_empty() { "{noun} {last}" } else { "{noun} {parts.join(", ")} and {last}" }
}

// A handful is listed in full, however many empty places break it up, unless it has every coin on
// the track. Then it's "all 8 coins".
fn list_or_say_all(handful: Handful) -> Text {
  coins = handful.coins()
  if coins.size + handful.nailed.size < handful.coin_count { return list_in_full(coins) }
  "all {coins.size} coins{if handful.nailed.is_empty() { "" } else { " on the track" }}"
}

pub fn result_of(drop: Drop) -> Text {
  "A {if drop.rang_false { "false" } else { "true" }} ring from {list_or_say_all(drop.handful)}."
}

// What a drop proved, given the evidence before it and after it.
pub fn lesson(before: Evidence, after: Evidence) -> Text {
  if after.possible.size == before.possible.size { return "That was certain already." }
  exposed = newly_marked(before, after, :fake)
  cleared = newly_marked(before, after, :good)
  if exposed.is_empty() and after.drops.last()?.handful.coins().sorted() == cleared {
    return if cleared.size == 1 { "It’s good." } else { "They’re all good." }
  }

  match (exposed.is_empty(), cleared.is_empty()) {
    (true, true) => "At least one of them is a fake."
    (true, false) => "That clears {list_or_count(cleared)}."
    (false, true) => "That exposes {list_or_count(exposed)}!"
    (false, false) => "That clears {list_or_count(cleared)}, and exposes {list_or_count(exposed)}!"
  }
}

fn newly_marked(before: Evidence, after: Evidence, mark: Mark) -> List<Size> {
  require before.coin_count == after.coin_count
  claim every coin: Size {
    result.has(coin)
      == (coin < after.coin_count and after.mark(coin) == mark and before.mark(coin) != mark)
  }

  already = before.coins_marked(mark)
  after.coins_marked(mark).filter(coin => not already.has(coin))
}

pub fn briefing(coin_count: Size, fake_count: Size) -> Text {
  if fake_count == 1 { return "One of these {coin_count} coins is a fake." }
  "Exactly {fake_count} of these {coin_count} coins are fakes."
}

pub const instructions = "Hold to gather a handful, and let go to hear it ring."

pub fn hint(handful: Handful) -> Text { "Try {list_in_full(handful.coins())}." }

pub const cost_of_hint = "With a hint, this purse sets no record."

pub fn scene(coin_count: Size, nailed: [Size]) -> Text {
  rolling = "{coin_count - nailed.size} coins roll round a track, over a trap"
  if nailed.is_empty() { return rolling }
  "{rolling}, with {list_in_full(nailed.sorted())} nailed to the counter"
}

pub fn verdict(fakes: [Size]) -> Text {
  "The {if fakes.size == 1 { "fake was" } else { "fakes were" }} {list_or_count(fakes)}."
}

pub fn drops_taken(drop_count: Size, par: Size) -> Text {
  "You took {drop_count.with_noun("drop", "drops")}, and par is {par}."
}

pub const no_record = "You had a hint, so this sets no record."

pub fn against_par(drop_count: Size, par: Size) -> Text {
  if drop_count == par { return "Par!" }
  if drop_count < par { "{par - drop_count} under par!" } else { "{drop_count - par} over par" }
}

pub fn standing(run: Run, score: Size) -> Text { "Week {week_of(run.purse())} · Score {score}" }

// What the player is told once a run's purse is solved.
pub fn prospects(run: Run) -> Text {
  took = run.handfuls.size.with_noun("drop", "drops")
  "You took {took}, and have {run.drops_left} left. {run.next_day().title} pays {run.next_pay()}."
}

pub fn closing(run: Run) -> Str {
  if run.was_ended { "You’ve shut up shop." } else { "The drops have run out." }
}

pub fn final_score(purses_solved: Size, best: Size) -> Text {
  "You solved {purses_solved.with_noun("purse", "purses")}, and your best is {best}."
}
