// The loop that the coins roll round, and the trap in it.
import ./handful { Handful }

// The distance from one coin to the next. Distances are whole numbers, so that there's never any
// doubt whether a coin has reached the trap.
pub const spacing = 1_000_000

// `opened_at` is how far the track had rolled when the trap was opened, or none if it's shut.
pub type Track {
  pub readonly coin_count: Size,
  pub readonly distance: Size,
  pub readonly opened_at: Size?,
}
  claim @coin_count > 0
  claim if @opened_at is some(opened) { opened <= @distance }
  claim every method except [roll] { @distance == old @distance }
  claim every method except [open, close] { @opened_at == old @opened_at }

// The coins take turns to reach the trap, in their order and one space apart. The first starts one
// space short of it. An empty place takes its coin's turn.
pub spec fn distance_at(turn: Int) -> Int { (turn + 1) * spacing }

pub spec fn Track.coin_with(self, turn: Int) -> Int { turn % @coin_count }

pub spec fn Track.was_open_for(self, turn: Int) -> Bool {
  @opened_at is some(opened) and opened < distance_at(turn) <= @distance
}

// This is the first turn that the trap was open for, and the handful is its coin and the next few.
pub spec fn Track.gathered_from(self, turn: Int, handful: Handful) -> Bool {
  not @was_open_for(turn - 1) and every place in 0..handful.span {
    @was_open_for(turn + place) and handful.counting(place) == @coin_with(turn + place)
  }
}

pub fn Track.new(coin_count: Size) -> Track {
  require coin_count > 0
  claim result.coin_count == coin_count and result.distance == 0 and result.opened_at is none

  Track { coin_count, distance: 0, opened_at: none }
}

// How many times a place has reached the trap.
fn Track.passed(self) -> Size { @distance / spacing }

// The coin that will reach the trap next, unless every place is empty.
pub fn Track.next_coin(self, nailed: [Size]) -> Size? {
  lap = Handful { first: @passed() % @coin_count, span: @coin_count, coin_count: @coin_count }
  lap.without(nailed)?.first
}

pub fn Track.is_open(self) -> Bool { @opened_at is not none }

pub fn Track.roll(edit self, distance: Size) {
  claim @distance == old @distance + distance
  claim if not old @is_open() { @swept() is none }

  // A handful only ever grows at its end.
  claim if old @swept() is some(before) {
    @swept() is some(after) and after.first == before.first and after.span >= before.span
  }

  @distance += distance
}

pub fn Track.open(edit self) {
  claim @is_open() and @swept() == old @swept()
  claim @opened_at == (old @opened_at else @distance)

  if not @is_open() { @opened_at = @distance }
}

pub fn Track.close(edit self) {
  claim @opened_at is none

  @opened_at = none
}

// The places that have reached the trap since it was opened, as if none were empty. After a whole
// lap, that's all of them.
pub fn Track.swept(self) -> Handful? {
  // No coin gets past the open trap.
  claim every turn: Size {
    if @was_open_for(turn) { result is some(handful) and handful.has(@coin_with(turn)) }
  }

  // The handful has no others, and has them in the order that they came.
  claim if result is some(handful) {
    handful.coin_count == @coin_count
      and handful.nailed.is_empty()
      and any turn: Size { @gathered_from(turn, handful) }
  }

  before = (try @opened_at) / spacing
  span = min(@passed() - before, @coin_count)
  if span == 0 { return none }
  handful = Handful { first: before % @coin_count, span, coin_count: @coin_count }
  prove @gathered_from(before, handful)
  handful
}

// The coins from those places. The trap catches nothing from the place of one that's nailed.
pub fn Track.caught(self, nailed: [Size]) -> Handful? {
  claim every coin: Size {
    (result is some(handful) and handful.has(coin))
      == (not nailed.has(coin)
        and any turn: Size { @was_open_for(turn) and @coin_with(turn) == coin })
  }

  // They're in the order that they came.
  claim if result is some(handful) {
    @swept() is some(swept)
      and handful.coins() == swept.places().filter(coin => not nailed.has(coin))
  }

  (try @swept()).without(nailed)
}

// How far the track has rolled since the open trap caught this coin.
pub fn Track.rolled_since_catch(self, coin: Size) -> Int? {
  before = (try @opened_at) / spacing
  @distance - (before + (coin - before).floor_mod(@coin_count) + 1) * spacing
}
