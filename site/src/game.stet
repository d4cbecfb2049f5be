// One day's play. The purse, its track, the handful in the air and any run that pays for it are
// kept together here, so that claims can follow a handful from the trap to the counter.
import ./days { Day }
import ./evidence { Drop, Evidence }
import ./flight { Flight, ends_at, lands_at, leaves_at }
import ./handful { Handful }
import ./round { Round }
import ./run { Run }
import ./track { Track }

pub type Game {
  pub readonly day: Day,
  pub readonly round: Round,
  pub readonly track: Track,
  pub readonly in_flight: Flight?,
  pub readonly run: Run?,
}
  // The purse is the one that the day states, and the track and each handful have as many coins.
  claim @round.evidence.coin_count == @day.coin_count
  claim @round.evidence.fake_count == @day.fake_count
  claim @track.coin_count == @day.coin_count
  claim if @in_flight is some(current) { current.handful.coin_count == @day.coin_count }
  claim every drop in @round.evidence.drops { drop.handful.coin_count == @day.coin_count }
  // The trap is shut while a handful falls, so the next one can't take its place.
  claim if @track.is_open() { @falling() is none }
  // A falling handful leaves out the nailed coins, and they keep their nails until the next deal.
  claim if @falling() is some(handful) { handful.nailed == @round.evidence.nailed }
  claim every method except [move_on, give_up] {
    @round.evidence.nailed[..old @round.evidence.nailed.size] == old @round.evidence.nailed
  }
  // In a run, this is its latest purse, and it has been charged for just the handfuls released.
  claim if @run is some(run) { @day == run.day() and @round.layout() == run.layout() }
  claim if @run is some(run) { @released() == run.handfuls }
  // The trap is shut unless there's a drop to pay with.
  claim if @track.is_open() { @can_pay() }
  // Only a handful or ending the run changes it, until the next deal.
  claim every method except [move_on, give_up, close_trap, end_run] { @run == old @run }
  // The fakes never change, except with a new deal.
  claim every method except [move_on, give_up] {
    @day == old @day and @round.layout() == (old self).round.layout()
  }
  // Until then, only `close_trap` adds a handful. Nothing loses one, alters it, or lands it twice.
  claim every method except [move_on, give_up, close_trap] { @released() == (old self).released() }
  // Only time moves the track, so no press makes the coins jump.
  claim every method except [move_on, give_up, advance] { @track.distance == old @track.distance }
  // Not even a new deal takes a handful out of the air, unless the player gives up.
  claim every method except [give_up] {
    if (old self).falling() is some(handful) { @released().has(handful) }
  }

// New coins for an ordinary round, or the purse that a run has reached.
pub type Deal = day(Day, seed: Int) | run(Run)

// A drop that has just landed, and what was known before it did.
pub data Landing { drop: Drop, before: Evidence }

pub spec fn Game.falling(self) -> Handful? {
  if @in_flight is some(current) and current.age < lands_at { current.handful } else { none }
}

// The handfuls that have landed, and then any that's still falling.
pub spec fn Game.released(self) -> [Handful] {
  landed = @round.evidence.drops.map(drop => drop.handful)
  if @falling() is some(handful) { landed + [handful] } else { landed }
}

// The results are those of `earlier`, and then this landing's, if there was one.
pub spec fn Game.follows(self, earlier: Game, landing: Landing?) -> Bool {
  known = earlier.round.evidence
  if landing is some(landed) {
    landed.before == known and @round.evidence.drops == known.drops + [landed.drop]
  } else {
    @round.evidence.drops == known.drops
  }
}

// Nothing that was caught, dropped or learned carries over from other coins.
pub spec fn Game.is_fresh_from(self, deal: Deal) -> Bool {
  @in_flight is none and not @track.is_open() and match deal {
    :day(day, _) => @day == day and @run is none and @round.evidence.drops.is_empty()
    :run(run) => @run == run
  }
}

pub fn Game.new(deal: Deal) -> Game {
  claim result.is_fresh_from(deal)

  (day, round) = match deal {
    :day(chosen, seed) => (chosen, Round.deal(chosen.coin_count, chosen.fake_count, seed))
    :run(run) => (run.day(), run.round())
  }

  run: Run? = if deal is :run(kept) { kept } else { none }
  Game { day, round, track: Track(day.coin_count), in_flight: none, run }
}

// The player has let go of a handful, and hasn't yet exposed every fake. A run's purse can be set
// aside half solved, so that's only under way while a handful falls.
pub fn Game.is_under_way(self) -> Bool {
  spec is_half_solved = @round.evidence.drops.size > 0 and @round.marks().has(:unknown)
  claim result == (@falling() is not none or (@run is none and is_half_solved))

  if @in_flight is some(current) and current.age < lands_at { return true }
  @run is none and not @round.evidence.drops.is_empty() and not @round.is_solved()
}

// Deals other coins, or returns false if a round is under way.
pub fn Game.move_on(edit self, deal: Deal) -> Bool {
  claim result == not old @is_under_way()
  claim if result { @is_fresh_from(deal) } else { identical(self, old self) }

  if @is_under_way() { return false }
  self = Game(deal)
  true
}

// Deals even in the middle of a round. app.stet claims that the player was asked first.
pub fn Game.give_up(edit self, deal: Deal) {
  claim @is_fresh_from(deal)

  self = Game(deal)
}

// The coins in the pan.
pub fn Game.caught(self) -> Handful? {
  // They're just those that reached the open trap, good or unmarked, and never an exposed fake.
  claim every coin in 0..@day.coin_count {
    (result is some(handful) and handful.has(coin))
      == (@round.evidence.mark(coin) != :fake
        and any turn: Size { @track.was_open_for(turn) and @track.coin_with(turn) == coin })
  }

  @track.caught(@round.evidence.nailed)
}

pub fn Game.can_pay(self) -> Bool { @run?.can_spend() else true }

// Coins that are still on the counter hurry back, so that the player never has to wait for them.
pub fn Game.open_trap(edit self) -> Landing? {
  claim @follows(old self, result) and @falling() is none
  claim @track.is_open() == (old @track.is_open() or (@can_pay() and not @round.is_solved()))
  claim @caught() == old @caught()

  landing = @fly_until(leaves_at)
  if @can_pay() and not @round.is_solved() { @track.open() }
  landing
}

pub spec fn Game.saw_only_empty_places(self) -> Bool {
  every turn: Size {
    if @track.was_open_for(turn) { @round.evidence.mark(turn % @day.coin_count) == :fake }
  }
}

// Lets the handful fall. A trap that caught nothing costs no drop.
pub fn Game.close_trap(edit self) {
  claim if old @caught() is some(handful) {
    @released() == (old self).released() + [handful]
  } else {
    @released() == (old self).released()
  }

  claim @follows(old self, none) and not @track.is_open()

  // In a run, a handful costs one drop, and an empty trap costs nothing.
  claim (@run is none) == (old @run is none)
  claim if old @run is some(was) and @run is some(now) {
    if old @caught() is none { now == was } else { now.drops_left == was.drops_left - 1 }
  }

  // The player never pays for a press that saw only empty places go by.
  claim if (old self).saw_only_empty_places() {
    @released() == (old self).released() and @run == old @run and @in_flight == old @in_flight
  }

  if @caught() is some(handful) {
    if edit @run is some(run) { run.spend(handful) }
    @in_flight = Flight { handful }
  }

  @track.close()
}

pub fn Game.end_run(edit self) {
  claim @follows(old self, none) and (@run is none) == (old @run is none)
  claim if old @run is some(was) and @run is some(now) {
    now.is_over() and now.drops_left == was.drops_left
  }

  @track.close()
  if edit @run is some(run) { run.end() }
}

pub fn Game.put_back(edit self) {
  claim @follows(old self, none) and not @track.is_open()

  @track.close()
}

pub fn Game.land_now(edit self) -> Landing? {
  claim @follows(old self, result) and @falling() is none
  claim @track == old @track

  @fly_until(lands_at)
}

// `speed` is the distance that the track rolls each millisecond.
pub fn Game.advance(edit self, milliseconds: Size, speed: Size) -> Landing? {
  claim @follows(old self, result)
  claim @track.distance == old @track.distance + milliseconds * speed
  claim @track.opened_at == old @track.opened_at

  // A handful can't hang in the air. It has landed, or else it's this much nearer to landing.
  claim if @falling() is not none {
    old @in_flight is some(was) and @in_flight is some(now) and now.age == was.age + milliseconds
  }

  @track.roll(milliseconds * speed)
  @fly_until((try @in_flight).age + milliseconds)
}

fn Game.fly_until(edit self, age: Size) -> Landing? {
  current = try @in_flight
  if age <= current.age { return none }
  @in_flight = if age < ends_at { Flight { ..current, age } } else { none }
  if not (current.age < lands_at <= age) { return none }
  before = copy @round.evidence
  Landing { drop: @round.drop(current.handful), before }
}

// Once its handfuls have landed, a run's purse comes back with the rings and marks that it had.
pub proof fn comes_back_as_it_was(game: Game, run: Run) {
  require game.run == run and game.falling() is none

  spec (before, after) = (game.round, run.round())
  claim after.layout() == before.layout()
  claim after.evidence.drops == before.evidence.drops
  claim after.marks() == before.marks()

  // So the run is over just when it was ended, or its last drop has left a coin unmarked.
  claim run.is_over() == (run.was_ended or (run.drops_left == 0 and before.marks().has(:unknown)))
}
