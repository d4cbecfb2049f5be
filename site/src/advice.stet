// Weighs up a cut before it's made, from the evidence alone.
import ./evidence { Evidence }
import ./handful { Handful, Layout }
import ./round { Round }

// Of the layouts that are still possible, how many would make a handful ring each way.
pub data Odds { ringing_true: Size, ringing_false: Size }

// No layout that fits the evidence would give this result.
pub spec fn rules_out(evidence: Evidence, handful: Handful, rang_false: Bool) -> Bool {
  every layout: Layout {
    if evidence.allows(layout) { handful.rings_false(layout) != rang_false }
  }
}

proof fn rules_out_what_none_would_ring(evidence: Evidence, handful: Handful) {
  claim rules_out(evidence, handful, true)
    == (evidence.possible.count(layout => handful.rings_false(layout)) == 0)
  claim rules_out(evidence, handful, false)
    == (evidence.possible.count(layout => not handful.rings_false(layout)) == 0)
}

pub fn odds_of(evidence: Evidence, handful: Handful) -> Odds {
  require handful.coin_count == evidence.coin_count
  claim never panics
  claim result.ringing_false == evidence.possible.count(layout => handful.rings_false(layout))
  claim result.ringing_true == evidence.possible.count(layout => not handful.rings_false(layout))
  claim (result.ringing_false == 0) == rules_out(evidence, handful, true)
  claim (result.ringing_true == 0) == rules_out(evidence, handful, false)

  proof rules_out_what_none_would_ring(evidence, handful)

  // This runs as each coin is caught, so it looks only at the handful's coins in each layout.
  coins = handful.coins()
  prove every layout in evidence.possible {
    coins.any(coin => layout[coin]) == handful.rings_false(layout)
  }

  ringing_false = evidence.possible.count(layout => coins.any(coin => layout[coin]))
  Odds { ringing_true: evidence.possible.size - ringing_false, ringing_false }
}

// The chance of a false ring. It's only 0 or 100 if the result is certain.
pub fn Odds.percent_false(self) -> Int {
  claim (result == 0) == (@ringing_false == 0)
  claim (result == 100) == (@ringing_true == 0 and @ringing_false > 0)
  claim 0 <= result <= 100

  // It's the nearest percent, or less than one away where that would be a false certainty.
  spec layouts = @ringing_true + @ringing_false
  spec error = (result * layouts - 100 * @ringing_false).abs()
  claim 2 * error <= layouts or (result is 1 | 99 and error < layouts)

  if @ringing_false == 0 { return 0 }
  if @ringing_true == 0 { return 100 }
  total = @ringing_true + @ringing_false
  ((@ringing_false * 100 + total / 2) / total).clamp(1, 99)
}

pub table appraisal(percent: Int) -> Str {
  0       => "sure to ring true"
  1..=39  => "likely true"
  40..=60 => "an even cut!"
  61..=99 => "likely false"
  else    => "sure to ring false"
}

// The dial says "sure" exactly when every layout that fits the evidence would ring that way.
pub proof fn is_sure_just_when_certain(round: Round, handful: Handful) {
  require handful.coin_count == round.evidence.coin_count

  spec said = appraisal(odds_of(round.evidence, handful).percent_false())
  claim (said == "sure to ring true") == rules_out(round.evidence, handful, true)
  claim (said == "sure to ring false") == rules_out(round.evidence, handful, false)

  // So the ring that follows never contradicts it.
  claim said
    != if round.would_ring_false(handful) { "sure to ring true" } else { "sure to ring false" }
}

// The cut that leaves the fewest layouts if it rings the less helpful way. A tie goes to the
// smaller handful. It's none if there's nothing left to learn.
pub fn most_even_cut(evidence: Evidence) -> Handful? {
  total = evidence.possible.size
  var best: Handful? = none, fewest_left = total
  for first in 0..evidence.coin_count {
    if evidence.nailed.has(first) { continue }
    coin_count = evidence.coin_count
    lap = Handful { first, span: coin_count, coin_count, nailed: copy evidence.nailed }
    coins = lap.coins()
    var ringing_false = 0
    for place, count in first_fake_counts(evidence, coins) {
      ringing_false += count
      left = max(ringing_false, total - ringing_false)
      if (left, place + 1) < (fewest_left, best?.size() else 0) {
        best = Handful { ..lap, span: (coins[place] - first).floor_mod(coin_count) + 1 }
        fewest_left = left
      }
    }
  }

  best
}

// For each coin of a lap, how many layouts have their first fake there. That gives the odds of
// every cut from its first coin in one pass over the layouts.
fn first_fake_counts(evidence: Evidence, lap: [Size]) -> List<Int> {
  var counts = List.filled(lap.size, 0)
  for layout in evidence.possible {
    if lap.find_where(coin => layout[coin]) is some(place) { counts[place] += 1 }
  }

  counts
}
