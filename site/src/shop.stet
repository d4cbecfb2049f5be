// The state of the game, and everything that changes it.
import storage
import ./preferences
import ./sounds
import ./advice
import ./ledger { Ledger }
import ./words
import ./evidence { Drop }
import ./handful { Handful }
import ./flight { Flight }
import ./days { Day }
import ./round { Round }
import ./track { Track, spacing }

// A frame that comes later than this many milliseconds moves the game on by only this much, so that
// a stutter or a hidden tab can't sweep coins into the trap unseen.
const longest_frame = 100

live saved = storage.slot("ledger", Ledger())
pub live records = @saved.value

pub var day = @records.first_unfinished_day()
pub var round = deal(@day)
pub var track = Track(@day.coin_count)
pub var in_flight: Flight? = none

// What the latest drop proved.
pub var lesson = ""

pub var hint: Handful? = none
pub var has_had_hint = false

pub live marks = @round.marks()
pub live cleared_count = @marks.count(mark => mark == :good)
pub live exposed_count = @marks.count(mark => mark == :fake)
pub live drop_count = @round.evidence.drops.size
pub live last_drop: Drop? = @round.evidence.drops.last()
pub live caught = @track.caught()
pub live is_ringing = @in_flight is some(current) and current.age >= flight.lands_at
pub live is_solved = @round.is_solved()
pub live is_over = @is_solved and @in_flight is none

// The pace is in hundredths of a coin each second, and the speed is a distance each millisecond.
pub live pace: Size = @day.pace(@drop_count) / (if preferences.is_slow { 2 } else { 1 })
pub live speed: Size = @pace * spacing / 100 / 1000

pub fn start(chosen: Day) {
  @day = chosen
  @round = deal(chosen)
  @track = Track(chosen.coin_count)
  @in_flight = none
  @hint = none
  @has_had_hint = false
}

fn deal(chosen: Day) -> Round {
  Round.deal(chosen.coin_count, chosen.fake_count, Random.below(1 << 48))
}

// Coins that are still on the counter hurry back, so that the player never has to wait for them.
pub fn open_trap() {
  fly_until(flight.leaves_at)
  if not @is_solved { @track.open() }
}

// Lets the handful fall. A trap that caught nothing costs no drop.
pub fn close_trap() {
  if @track.caught() is some(handful) { @in_flight = Flight { handful } }
  @track.close()
}

pub fn put_back() { @track.close() }

// A handful that's still falling lands first, or the hint would be out of date at once.
pub fn ask_for_hint() {
  fly_until(flight.lands_at)
  @hint = advice.most_even_cut(@round.evidence)
  if @hint is not none { @has_had_hint = true }
}

task keep_rolling {
  var last_frame = (await Window.next_frame()).round()
  loop {
    now = (await Window.next_frame()).round()
    advance((now - last_frame).to_int_clamped(0, longest_frame))
    last_frame = now
  }
}

fn advance(milliseconds: Size) {
  caught_before = @track.caught()
  @track.roll(milliseconds * @speed)
  if @caught is some(handful) and handful != caught_before { sounds.catch_coin(handful.size) }
  if @in_flight is some(current) { fly_until(current.age + milliseconds) }
}

fn fly_until(age: Size) {
  current = @in_flight else return
  if age <= current.age { return }
  @in_flight = if age < flight.ends_at { Flight { ..current, age } } else { none }
  if current.age < flight.lands_at <= age { land(current.handful) }
  if @is_over { sounds.award(@day.stars(@drop_count)) }
}

fn land(handful: Handful) {
  before = copy @round.evidence
  sounds.ring(@round.drop(handful))
  @lesson = words.lesson(before, @round.evidence)
  @hint = none
  if @is_solved and not @has_had_hint { record(@day, @drop_count) }
}

fn record(finished: Day, drops: Size) { @saved.change(it => it.enter(finished, drops)) }
