// The loop that the coins roll round, and the trap in it.
import ./handful { Handful }

// The distance from one coin to the next. Distances are whole numbers, so that there's never any
// doubt whether a coin has reached the trap.
pub const spacing = 1_000_000

pub type Track {
  pub readonly coin_count: Size,
  pub readonly distance: Size,
  passed_when_opened: Size?,
}
  claim @coin_count > 0
  claim if @passed_when_opened is some(passed) { passed <= @distance / spacing }

// The first coin starts one space short of the trap.
pub fn Track.new(coin_count: Size) -> Track {
  require coin_count > 0

  Track { coin_count, distance: 0, passed_when_opened: none }
}

// How many times a coin has reached the trap.
fn Track.passed(self) -> Size { @distance / spacing }

pub fn Track.next_coin(self) -> Size { @passed() % @coin_count }

pub fn Track.is_open(self) -> Bool { @passed_when_opened is not none }

pub fn Track.roll(edit self, distance: Size) {
  claim @distance == old @distance + distance
  claim if not old @is_open() { @caught() is none }

  // A handful only ever grows at its end.
  claim if old @caught() is some(before) {
    @caught() is some(after) and after.first == before.first and after.size >= before.size
  }

  @distance += distance
}

pub fn Track.open(edit self) {
  claim @is_open() and @caught() == old @caught()

  if not @is_open() { @passed_when_opened = @passed() }
}

pub fn Track.close(edit self) { @passed_when_opened = none }

// The coins that have reached the trap since it was opened. After a whole lap, that's all of them.
pub fn Track.caught(self) -> Handful? {
  before = try @passed_when_opened
  size = min(@passed() - before, @coin_count)
  if size == 0 { return none }
  Handful { first: before % @coin_count, size, coin_count: @coin_count }
}

// How far the track has rolled since the trap caught the coin at this place in its handful.
pub fn Track.rolled_since_catch(self, place: Size) -> Int? {
  @distance - ((try @passed_when_opened) + place + 1) * spacing
}
