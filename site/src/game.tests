// At this speed, a coin reaches the trap every 100 milliseconds.
const quick = 10_000

fn with_three_falling() -> Game {
  var game = Game(:monday, 0)
  _ = game.open_trap()
  _ = game.advance(300, quick)
  game.close_trap()
  game
}

test "a handful lands 220 milliseconds after it's let go, and is back on the track by 1750" {
  var game = with_three_falling()
  expect game.advance(219, quick) is none
  expect game.advance(1, quick)?.drop.handful.coins() == [0, 1, 2]
  expect game.advance(1529, quick) is none and game.in_flight is not none
  expect game.advance(1, quick) is none and game.in_flight is none
}

test "a round that's under way can be given up, but not just left" {
  var game = with_three_falling()
  if each(false, true) { _ = game.land_now() }
  expect not game.move_on(:friday, 1) and game.day == :monday
  game.give_up(:friday, 1)
  expect game.day == :friday and game.round.evidence.drops.is_empty()
}

test "a handful lands once, even if its whole flight fits in one frame" {
  var game = with_three_falling()
  expect game.advance(5000, quick) is not none and game.in_flight is none
  game.close_trap()
  expect game.land_now() is none and game.round.evidence.drops.size == 1
}
