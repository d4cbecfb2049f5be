// What the views read of the game, and what goes with each move: its sounds, news, hint and score.
// The game itself is in vault.stet, which makes the moves.
import ./keeper
import ./preferences
import ./sounds
import ./advice
import ./scores
import ./words
import ./evidence { Drop }
import ./handful { Handful }
import ./flight
import ./game { Landing }
import ./track { spacing }
import ./run { Run }
import ./vault { Choice }

// A frame that comes later than this many milliseconds moves the game on by only this much, so that
// a stutter or a hidden tab can't sweep coins into the trap unseen.
const longest_frame = 100

// What the latest drop proved.
pub var lesson = ""

pub var hint: Handful? = none
pub var has_had_hint = false

pub live marks = vault.game.round.marks()
pub live cleared_count = @marks.count(mark => mark == :good)
pub live exposed_count = @marks.count(mark => mark == :fake)
pub live drop_count = vault.game.round.evidence.drops.size
pub live last_drop: Drop? = vault.game.round.evidence.drops.last()
pub live nailed = vault.game.round.evidence.nailed
pub live caught = vault.game.caught()
pub live next_coin = vault.game.track.next_coin(@nailed)
pub live is_ringing = vault.game.in_flight is some(current) and current.age >= flight.lands_at
pub live is_solved = vault.game.round.is_solved()

// This is none in an ordinary round, even if a run has been set aside.
pub live run: Run? = vault.game.run
live is_run_over = @run?.is_over() else false
pub live purses_solved: Size = (@run?.solved.size else 0) + (if @is_solved { 1 } else { 0 })

// How the purse stands, as the player sees it.
pub type Stage = in_play | solved_day | solved_in_run(Run) | closed(Run)

// A result only shows once the last handful is back on the track.
pub live stage: Stage = match @run {
  _ if vault.game.in_flight is not none => :in_play
  some(run) if @is_run_over => :closed(run)
  _ if not @is_solved => :in_play
  some(run) => :solved_in_run(run)
  none => :solved_day
}

// The run that's on the counter, until its shop closes.
pub live open_run: Run? = if @stage is :closed(_) { none } else { @run }

// The pace is in hundredths of a coin each second, and the speed is a distance each millisecond.
pub live pace: Size = vault.game.day.pace(@drop_count) / (if preferences.is_slow { 2 } else { 1 })
pub live speed: Size = @pace * spacing / 100 / 1000

pub fn move_on(chosen: Choice) {
  if vault.move_on(chosen) { turn_to_purse() }
}

// Asks first, and returns false if the player would rather keep going.
pub fn give_up(chosen: Choice) -> Bool {
  has_given_up = await vault.give_up(chosen)
  if has_given_up { turn_to_purse() }
  has_given_up
}

live other_tabs = keeper.watch(on.change: _ = catch_up())

fn catch_up() -> Bool {
  was_behind = vault.catch_up()
  if was_behind { turn_to_purse() }
  was_behind
}

// A tab can miss what another does, so each move begins with this. If the tab has to catch up, the
// move was meant for a purse that has since changed, and isn't made.
fn was_up_to_date() -> Bool { not catch_up() }

pub fn go_on() {
  if was_up_to_date() { vault.go_on() }
}

// The last handful may end the run as it lands, and then there's nothing to ask.
pub action end_run() {
  skip if running

  put_back()
  land_now()
  if not @is_run_over and await vault.end_run() { turn_to_purse() }
}

fn turn_to_purse() {
  @lesson = ""
  @hint = none
  @has_had_hint = false
  record_score()
}

pub fn open_trap() {
  if was_up_to_date() { announce(vault.open_trap()) }
}

pub fn close_trap() {
  if was_up_to_date() { vault.close_trap() }
}

pub fn put_back() { vault.put_back() }

pub fn land_now() { announce(vault.land_now()) }

// A handful that's still falling lands first, or the hint would be out of date at once.
pub fn ask_for_hint() {
  if @run is not none { return }
  land_now()
  @hint = advice.most_even_cut(vault.game.round.evidence)
  if @hint is not none { @has_had_hint = true }
}

task keep_rolling {
  var last_frame = (await Window.next_frame()).round()
  loop {
    now = (await Window.next_frame()).round()
    advance((now - last_frame).to_int_clamped(0, longest_frame))
    last_frame = now
  }
}

fn advance(milliseconds: Size) {
  (caught_before, was_in_play) = (@caught?.size() else 0, @stage is :in_play)
  announce(vault.advance(milliseconds, @speed))
  if @caught is some(handful) and handful.size() > caught_before {
    sounds.catch_coin(handful.size())
  }

  if was_in_play and @stage is :solved_day | :solved_in_run(_) {
    sounds.award(vault.game.day.stars(@drop_count))
  }
}

task ring_closing_bell {
  run while @stage is :closed(_)

  sounds.close_shop()
}

fn announce(landing: Landing?) {
  landed = landing else return
  sounds.ring(landed.drop)
  @lesson = words.lesson(landed.before, vault.game.round.evidence)
  @hint = none
  record_score()
}

fn record_score() {
  if @run is not none {
    scores.record_run(@purses_solved)
  } else if @is_solved and not @has_had_hint {
    scores.record(vault.game.day, @drop_count)
  }
}

// A page can go without warning, and then a run's winning handful lands on the next one.
task record_first_score { record_score() }
