// Holds the game that's being played. Only a var's own file can change it, so other files can make
// these moves, but can't put another game in its place. Keep it so: nothing here assigns `game` or
// lends it out, and each pub function makes one move. Features belong in shop.stet.
import widgets/dialog
import ./days { Day }
import ./game { Game, Landing }
import ./scores

var has_loaded = false
pub var game = first_game()

// The claims in app.stet have to let this function deal, and can't say when it's called.
fn first_game() -> Game {
  if @has_loaded { panic("the first game has already been dealt") }
  Game(:day(scores.records.first_unfinished_day(), new_seed()))
}

task finish_loading { @has_loaded = true }

fn new_seed() -> Int { Random.below(1 << 48) }

pub fn move_on(day: Day) -> Bool { @game.move_on(:day(day, new_seed())) }

// The question is asked here, so that no caller can use a yes twice, or one to another question.
pub fn give_up(day: Day) -> Bool {
  is_sure = await dialog.confirm(
    "Give up on this purse?",
    detail: "You’ll start {day.title} with new coins.",
    accept: "Give up",
    decline: "Keep going",
  )
  if is_sure { @game.give_up(:day(day, new_seed())) }
  is_sure
}

pub fn open_trap() -> Landing? { @game.open_trap() }

pub fn close_trap() { @game.close_trap() }

pub fn put_back() { @game.put_back() }

pub fn land_now() -> Landing? { @game.land_now() }

pub fn advance(milliseconds: Size, speed: Size) -> Landing? { @game.advance(milliseconds, speed) }
