// One purse of coins. No other file can see which are the fakes, except by dropping them.
import ./evidence { Drop, Evidence, Mark }
import ./handful { Handful, Layout }
import ./layouts { random_layout }

pub type Round { fakes: Layout, pub readonly evidence: Evidence }
  // The stated number of fakes and every result so far are true.
  claim @evidence.allows(@fakes)
  // The fakes never change.
  claim every method { @fakes == (old self).fakes }

pub fn Round.new(fakes: Layout) -> Round {
  claim result.fakes == fakes and result.evidence.drops.is_empty()

  Round { fakes, evidence: Evidence(fakes.size, fakes.count(is_fake => is_fake)) }
}

pub fn Round.deal(coin_count: Size, fake_count: Size, seed: Int) -> Round {
  require fake_count <= coin_count
  claim result.evidence.coin_count == coin_count and result.evidence.fake_count == fake_count
  claim result.evidence.drops.is_empty()

  Round(random_layout(coin_count, fake_count, seed))
}

// Proofs in other files may speak of the fakes, though their code can't.
pub spec fn Round.layout(self) -> Layout { @fakes }

pub spec fn Round.would_ring_false(self, handful: Handful) -> Bool {
  any coin in 0..@fakes.size { @fakes[coin] and handful.has(coin) }
}

pub fn Round.drop(edit self, handful: Handful) -> Drop {
  proved require handful.coin_count == @evidence.coin_count
  claim result.handful == handful
  claim result.rang_false == @would_ring_false(handful)
  claim @evidence.drops == old @evidence.drops + [result]

  drop = Drop { handful, rang_false: handful.rings_false(@fakes) }
  @evidence.add(drop)
  drop
}

pub fn Round.marks(self) -> List<Mark> {
  claim result.size == @fakes.size
  claim every coin, mark in result { mark == @evidence.mark(coin) }

  // No fake is ever passed as good, and no good coin is ever condemned.
  claim every coin, mark in result {
    if @fakes[coin] { mark != :good } else { mark != :fake }
  }

  @evidence.marks()
}

pub fn Round.is_solved(self) -> Bool {
  claim result == every coin, is_fake in @fakes {
    @evidence.mark(coin) == if is_fake { Mark.fake } else { Mark.good }
  }

  not @marks().has(:unknown)
}

// The coins on the counter are just the fakes that have been exposed, and no good coin is among
// them.
pub proof fn nails_just_the_exposed(round: Round, coin: Size) {
  spec is_nailed = round.evidence.nailed.has(coin)
  claim is_nailed == (coin < round.evidence.coin_count and round.evidence.mark(coin) == :fake)
  claim if is_nailed { round.layout()[coin] }
}

// The sentences take their coins from `coins_marked`, and not from `Round.marks`.
pub proof fn names_coins_truly(round: Round, coin: Size) {
  require coin < round.evidence.coin_count

  spec is_fake = round.layout()[coin]
  claim if round.evidence.coins_marked(:fake).has(coin) { is_fake }
  claim if round.evidence.coins_marked(:good).has(coin) { not is_fake }

  // The verdict leaves no fake out.
  claim if round.is_solved() and is_fake { round.evidence.coins_marked(:fake).has(coin) }
}
