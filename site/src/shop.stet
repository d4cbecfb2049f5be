// The state of the game, and everything that changes it.
import storage
import ./preferences
import ./sounds
import ./advice
import ./ledger { Ledger }
import ./words
import ./evidence { Drop }
import ./handful { Handful }
import ./flight
import ./days { Day }
import ./game { Game, Landing }
import ./track { spacing }

// A frame that comes later than this many milliseconds moves the game on by only this much, so that
// a stutter or a hidden tab can't sweep coins into the trap unseen.
const longest_frame = 100

live saved = storage.slot("ledger", Ledger())
pub live records = @saved.value

var has_loaded = false
pub var game = first_game()

// What the latest drop proved.
pub var lesson = ""

pub var hint: Handful? = none
pub var has_had_hint = false

pub live marks = @game.round.marks()
pub live cleared_count = @marks.count(mark => mark == :good)
pub live exposed_count = @marks.count(mark => mark == :fake)
pub live drop_count = @game.round.evidence.drops.size
pub live last_drop: Drop? = @game.round.evidence.drops.last()
pub live caught = @game.track.caught()
pub live is_ringing = @game.in_flight is some(current) and current.age >= flight.lands_at
pub live is_solved = @game.round.is_solved()
pub live is_over = @is_solved and @game.in_flight is none

// The pace is in hundredths of a coin each second, and the speed is a distance each millisecond.
pub live pace: Size = @game.day.pace(@drop_count) / (if preferences.is_slow { 2 } else { 1 })
pub live speed: Size = @pace * spacing / 100 / 1000

// The claims in app.stet have to let this function deal, and can't say when it's called.
fn first_game() -> Game {
  if @has_loaded { panic("the first game has already been dealt") }
  Game(@records.first_unfinished_day(), new_seed())
}

pub fn move_on(chosen: Day) {
  if @game.move_on(chosen, new_seed()) { forget_hints() }
}

pub fn give_up(chosen: Day) {
  @game.give_up(chosen, new_seed())
  forget_hints()
}

fn forget_hints() {
  @hint = none
  @has_had_hint = false
}

fn new_seed() -> Int { Random.below(1 << 48) }

pub fn open_trap() { announce(@game.open_trap()) }

pub fn close_trap() { @game.close_trap() }

pub fn put_back() { @game.put_back() }

pub fn land_now() { announce(@game.land_now()) }

// A handful that's still falling lands first, or the hint would be out of date at once.
pub fn ask_for_hint() {
  land_now()
  @hint = advice.most_even_cut(@game.round.evidence)
  if @hint is not none { @has_had_hint = true }
}

task keep_rolling {
  @has_loaded = true
  var last_frame = (await Window.next_frame()).round()
  loop {
    now = (await Window.next_frame()).round()
    advance((now - last_frame).to_int_clamped(0, longest_frame))
    last_frame = now
  }
}

fn advance(milliseconds: Size) {
  (caught_before, was_over) = (@caught, @is_over)
  announce(@game.advance(milliseconds, @speed))
  if @caught is some(handful) and handful != caught_before { sounds.catch_coin(handful.size) }
  if @is_over and not was_over { sounds.award(@game.day.stars(@drop_count)) }
}

fn announce(landing: Landing?) {
  landed = landing else return
  sounds.ring(landed.drop)
  @lesson = words.lesson(landed.before, @game.round.evidence)
  @hint = none
  if @is_solved and not @has_had_hint { record(@game.day, @drop_count) }
}

fn record(finished: Day, drops: Size) { @saved.change(it => it.enter(finished, drops)) }
