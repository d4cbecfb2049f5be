// Weighs up a cut before it's made, from the evidence alone.
import ./evidence { Evidence }
import ./handful { Handful }

// Of the layouts that are still possible, how many would make a handful ring each way.
pub data Odds { ringing_true: Size, ringing_false: Size }

pub fn odds_of(evidence: Evidence, handful: Handful) -> Odds {
  // This runs as each coin is caught, so it looks only at the handful's coins in each layout.
  coins = handful.coins()
  ringing_false = evidence.possible.count(layout => coins.any(coin => layout[coin]))
  Odds { ringing_true: evidence.possible.size - ringing_false, ringing_false }
}

// The chance of a false ring. It's only 0 or 100 if the result is certain.
pub fn Odds.percent_false(self) -> Int {
  claim (result == 0) == (@ringing_false == 0)
  claim (result == 100) == (@ringing_true == 0 and @ringing_false > 0)

  if @ringing_false == 0 { return 0 }
  if @ringing_true == 0 { return 100 }
  total = @ringing_true + @ringing_false
  ((@ringing_false * 100 + total / 2) / total).clamp(1, 99)
}

// The cut that leaves the fewest layouts if it rings the less helpful way. A tie goes to the
// smaller handful. It's none if there's nothing left to learn.
pub fn most_even_cut(evidence: Evidence) -> Handful? {
  total = evidence.possible.size
  var best: Handful? = none, fewest_left = total
  for first in 0..evidence.coin_count {
    var ringing_false = 0
    for place, count in first_fake_counts(evidence, first) {
      ringing_false += count
      left = max(ringing_false, total - ringing_false)
      size = place + 1
      if (left, size) < (fewest_left, best?.size else 0) {
        best = Handful { first, size, coin_count: evidence.coin_count }
        fewest_left = left
      }
    }
  }

  best
}

// For each place in a lap that begins at `first`, how many layouts have their first fake there.
// That gives the odds of every cut from that coin in one pass over the layouts.
fn first_fake_counts(evidence: Evidence, first: Size) -> List<Int> {
  lap = Handful { first, size: evidence.coin_count, coin_count: evidence.coin_count }.coins()
  var counts = List.filled(lap.size, 0)
  for layout in evidence.possible {
    if lap.find_where(coin => layout[coin]) is some(place) { counts[place] += 1 }
  }

  counts
}
