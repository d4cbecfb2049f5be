// Purse after purse, on one stock of drops. A Run is all that the browser has to keep, since the
// rings and the marks follow from its fakes and its handfuls.
import json { Json }
import ./days { Day }
import ./handful { Handful, Layout }
import ./layouts { hides, random_layout }
import ./round { Round }

pub const starting_drops = 5
pub const most_drops_in_danger = 3

// A run's purses are counted from 0, and its weeks from 1.
pub fn day_of(purse: Size) -> Day { Day.all[purse % 7] }

pub fn week_of(purse: Size) -> Size { purse / 7 + 1 }

pub fn pay_of(purse: Size) -> Size {
  claim result == max(day_of(purse).par - (week_of(purse) - 1), 1)

  (par, weeks_gone) = (day_of(purse).par, purse / 7)
  if weeks_gone < par { par - weeks_gone } else { 1 }
}

// The drops that one purse paid in, and those that were spent on it.
pub data Account { paid: Size, took: Size }

// `solved` has the purses that the player has gone on from. `fakes` and `handfuls` are those of the
// one that follows them, and a handful is there from when it's let go.
pub type Run {
  pub readonly id: Int,
  pub readonly solved: List<Account>,
  fakes: Layout,
  pub readonly handfuls: List<Handful>,
  pub readonly drops_left: Size,
  pub readonly was_ended: Bool,
}
  // The drops left are 5, plus what the purses have paid, less the handfuls that were let go.
  claim @drops_left
    == starting_drops
      + @solved.sum(account => account.paid)
      + pay_of(@solved.size)
      - @solved.sum(account => account.took)
      - @handfuls.size
  claim every purse, account in @solved { account.paid == pay_of(purse) }
  // The purse is the one that its day states.
  claim hides(@fakes, day_of(@solved.size).coin_count, day_of(@solved.size).fake_count)
  claim every handful in @handfuls { handful.coin_count == day_of(@solved.size).coin_count }
  // Only going on changes the purse or its fakes, and until then only `spend` changes its drops.
  claim every method except [go_on] { @solved == old @solved and @fakes == (old self).fakes }
  claim every method except [go_on, spend] { @handfuls == old @handfuls }
  // Nothing revives a run that's over.
  claim every method {
    if (old self).is_over() { identical(self, old self) }
  }
  claim every method { @id == old @id }

pub Run is Json { is_saved = true }

pub fn Run.new(seed: Int) -> Run {
  claim result.solved.is_empty() and result.handfuls.is_empty() and not result.was_ended

  Run {
    id: seed,
    solved: [],
    fakes: fakes_of(0, seed),
    handfuls: [],
    drops_left: starting_drops + pay_of(0),
    was_ended: false,
  }
}

fn fakes_of(purse: Size, seed: Int) -> Layout {
  random_layout(day_of(purse).coin_count, day_of(purse).fake_count, seed)
}

pub fn Run.purse(self) -> Size { @solved.size }

pub fn Run.day(self) -> Day { day_of(@purse()) }

pub fn Run.next_day(self) -> Day { day_of(@purse() + 1) }

pub fn Run.next_pay(self) -> Size { pay_of(@purse() + 1) }

// Proofs in other files may speak of the fakes, though their code can't.
pub spec fn Run.layout(self) -> Layout { @fakes }

// The latest purse, once all of its handfuls have landed.
pub fn Run.round(self) -> Round {
  claim result.layout() == @fakes
  claim result.evidence.drops.map(drop => drop.handful) == @handfuls

  var round = Round(@fakes)
  for handful in @handfuls { _ = round.drop(handful) }
  round
}

pub fn Run.can_spend(self) -> Bool { @drops_left > 0 and not @was_ended }

pub fn Run.is_over(self) -> Bool {
  @was_ended or (@drops_left == 0 and not @round().is_solved())
}

pub fn Run.spend(edit self, handful: Handful) {
  proved require @can_spend() and handful.coin_count == @day().coin_count
  claim @handfuls == old @handfuls + [handful] and @drops_left == old @drops_left - 1
  claim not @was_ended

  @handfuls.push(handful)
  @drops_left -= 1
}

// Deals the next purse, or returns false if this one is unsolved or the run was ended.
pub fn Run.go_on(edit self, seed: Int) -> Bool {
  claim result == (not old @was_ended and (old self).round().is_solved())
  claim if not result { identical(self, old self) }
  claim if result {
    @solved.size == old @solved.size + 1
      and @handfuls.is_empty()
      and not @is_over()
      and @solved[..old @solved.size] == old @solved
      and @solved[old @solved.size].took == old @handfuls.size
      and @drops_left == old @drops_left + pay_of(@solved.size)
  }

  // It's the purse that the player was promised.
  claim if result {
    @day() == (old self).next_day() and @drops_left == old @drops_left + (old self).next_pay()
  }

  if @was_ended or not @round().is_solved() { return false }
  @solved.push(Account { paid: pay_of(@solved.size), took: @handfuls.size })
  @fakes = fakes_of(@solved.size, seed)
  @handfuls = []
  @drops_left += pay_of(@solved.size)
  true
}

pub fn Run.end(edit self) {
  claim @is_over()

  if not @is_over() { @was_ended = true }
}

// There's one for each purse that has been dealt, and they add up to the drops left.
pub fn Run.accounts(self) -> List<Account> {
  claim result.size == @solved.size + 1 and result[..@solved.size] == @solved
  claim every purse, account in result { account.paid == pay_of(purse) }
  claim @drops_left
    == starting_drops + result.sum(account => account.paid) - result.sum(account => account.took)

  @solved + [Account { paid: pay_of(@purse()), took: @handfuls.size }]
}

pub proof fn reads_back(run: Run) { claim json.try_decode<Run>(json.encode(run)) == run }
