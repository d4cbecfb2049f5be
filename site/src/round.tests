test "a deal hides the stated number of fakes, and any coin may be one" {
  deals = List.filled_by(60, seed => Round.deal(10, 2, seed))
  expect deals.all(round => round.fakes.count(is_fake => is_fake) == 2)
  expect deals.all(round => round.evidence.fake_count == 2 and round.evidence.coin_count == 10)
  for coin in 0..10 { expect deals.any(round => round.fakes[coin]) }
}

test "halving finds one fake among eight coins in three drops" {
  var round = Round(List.filled_by(8, coin => coin == 5))
  expect not round.drop(Handful { first: 0, span: 4, coin_count: 8 }).rang_false
  expect round.drop(Handful { first: 4, span: 2, coin_count: 8 }).rang_false
  expect not round.is_solved()
  expect not round.drop(Handful { first: 4, span: 1, coin_count: 8 }).rang_false
  expect round.is_solved() and round.marks().find(:fake) == 5
}

// The dial's share of the layouts is only a chance if they're all as likely.
test "each of the 15 ways to hide two fakes in six coins is dealt about as often" {
  var times_dealt = Map<Layout, Int>()
  for seed in 0..6000 {
    times_dealt.get_or_insert(Round.deal(6, 2, seed).fakes, 0) += 1
  }

  expect times_dealt.size == 15 and times_dealt.all((_, times) => 320 < times < 480)
}
