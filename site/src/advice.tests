import ./helpers { evidence_from, handful_from }

test "odds count the layouts that would ring each way" {
  // Of the 45 pairs among ten coins, 21 are among the other seven.
  odds = odds_of(Evidence(10, 2), handful_from("xx.......x"))
  expect odds == Odds { ringing_true: 21, ringing_false: 24 }
  expect odds.percent_false() == 53
}

test "a chance is never rounded to a certainty" {
  expect Odds { ringing_true: 1, ringing_false: 999 }.percent_false() == 99
  expect Odds { ringing_true: 999, ringing_false: 1 }.percent_false() == 1
  expect Odds { ringing_true: 0, ringing_false: 7 }.percent_false() == 100
  expect Odds { ringing_true: 7, ringing_false: 0 }.percent_false() == 0
}

test "a cut counts as even from 40% to 60%" {
  expect [1, 39, 40, 60, 61, 99].map(appraisal) == [
    "likely true", "likely true", "an even cut!", "an even cut!", "likely false", "likely false",
  ]
}

test "the most even cut halves the suspects, and wastes no coins" {
  expect most_even_cut(evidence_from(1, ["oooo...."])) == handful_from("....xx..")
}

test "the most even cut may reach across an empty place" {
  evidence = evidence_from(2, ["..x.......", "o.....oooo"])
  expect most_even_cut(evidence) == handful_from(".x-x......")
}

test "no cut is advised once the fakes are known" {
  expect most_even_cut(evidence_from(1, ["..x....."])) is none
}

// Tries every cut, and gives the layouts that the best could leave, and then its size.
fn best_possible(evidence: Evidence) -> (Size, Size)? {
  count = evidence.coin_count
  cuts = List.filled_by(count * count, index => Handful {
    first: index % count,
    span: index / count + 1,
    coin_count: count,
  })

  exposed = evidence.coins_marked(:fake)
  cuts.filter_map(cut => cut.without(exposed)).map(handful => merit(evidence, handful)).min()
}

fn merit(evidence: Evidence, handful: Handful) -> (Size, Size) {
  odds = odds_of(evidence, handful)
  (max(odds.ringing_true, odds.ringing_false), handful.size())
}

test "no cut beats the hint, whatever was dropped before" (seed: u8, cuts: List<(u8, u8)>) {
  var round = Round.deal(7, seed % 3 + 1, seed)
  for (first, size) in cuts {
    _ = round.drop(Handful { first: first % 7, span: size % 7 + 1, coin_count: 7 })
    hinted = most_even_cut(round.evidence).map(handful => merit(round.evidence, handful))
    expect hinted == if round.is_solved() { none } else { best_possible(round.evidence) }
  }
}
