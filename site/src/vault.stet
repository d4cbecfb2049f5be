// Holds the game that's being played. Only a var's own file can change it, so other files can make
// these moves, but can't put another game in its place. Keep it so: nothing here assigns `game` or
// lends it out, and each pub function makes one move. It also saves each move in a run.
// Features belong in shop.stet.
import widgets/dialog
import ./days { Day }
import ./game { Deal, Game, Landing }
import ./keeper
import ./run { Run }
import ./scores

pub type Choice = day(Day) | run

var has_loaded = false
pub var game = first_game()

// The claims in app.stet have to let this function deal, and can't say when it's called.
fn first_game() -> Game {
  if @has_loaded { panic("the first game has already been dealt") }
  if keeper.unfinished is some(run) { return Game(:run(run)) }
  Game(first_day())
}

fn first_day() -> Deal { :day(scores.records.first_unfinished_day(), new_seed()) }

task finish_loading { @has_loaded = true }

fn new_seed() -> Int { Random.below(1 << 48) }

// A new run is only begun when there's none to go back to.
fn deal_for(choice: Choice) -> Deal {
  match choice {
    :day(day) => :day(day, new_seed())
    :run => {
      keeper.read_again()
      :run(keeper.unfinished else Run(new_seed()))
    }
  }
}

fn keep_run() {
  if @game.run is some(run) { keeper.keep(run) }
}

pub fn move_on(choice: Choice) -> Bool {
  has_moved = @game.move_on(deal_for(choice))
  if has_moved { keep_run() }
  has_moved
}

// Returns true if the run that's being played was out of date. An ordinary round is left alone.
pub fn catch_up() -> Bool {
  keeper.read_again()
  if @game.run is none or @game.run == keeper.run { return false }
  _ = land_now()
  @game.move_on(if keeper.run is some(run) { :run(run) } else { first_day() })
}

// The question is asked here, so that no caller can use a yes twice, or one to another question.
pub fn give_up(choice: Choice) -> Bool {
  is_sure = await dialog.confirm(
    "Give up on this purse?",
    detail: match choice {
      :day(day) => "You’ll start {day.title} with new coins."
      :run if keeper.unfinished is none => "You’ll start a run."
      :run => "You’ll go back to your run."
    },
    accept: "Give up",
    decline: "Keep going",
  )
  if not is_sure { return false }
  @game.give_up(deal_for(choice))
  keep_run()
  true
}

// Deals the run's next purse, if this one is solved.
pub fn go_on() {
  var run = copy @game.run else return
  if run.go_on(new_seed()) and @game.move_on(:run(run)) { keep_run() }
}

// Returns false if the player would rather keep going.
pub fn end_run() -> Bool {
  asked_about = @game.run?.id
  is_sure = await dialog.confirm(
    "End this run?",
    detail: "The shop will close, and any drops that are left will be lost.",
    accept: "End the run",
    decline: "Keep going",
  )
  if not is_sure { return false }

  // Another tab may have played on meanwhile, or even begun a new run.
  _ = catch_up()
  if @game.run?.id == asked_about {
    @game.end_run()
    keep_run()
  }

  true
}

pub fn open_trap() -> Landing? { @game.open_trap() }

pub fn close_trap() {
  @game.close_trap()
  keep_run()
}

pub fn put_back() { @game.put_back() }

pub fn land_now() -> Landing? { @game.land_now() }

pub fn advance(milliseconds: Size, speed: Size) -> Landing? { @game.advance(milliseconds, speed) }
