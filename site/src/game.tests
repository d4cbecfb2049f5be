import ./helpers { handful_from, run_at, wednesday_run, whole_purse }

// At this speed, a coin reaches the trap every 100 milliseconds.
const quick = 10_000

fn with_three_falling(deal: Deal = :day(:monday, 0)) -> Game {
  var game = Game(deal)
  _ = game.open_trap()
  _ = game.advance(300, quick)
  game.close_trap()
  game
}

test "a handful lands 220 milliseconds after it's let go, and is back on the track by 1750" {
  var game = with_three_falling()
  expect game.advance(219, quick) is none
  expect game.advance(1, quick)?.drop.handful.coins() == [0, 1, 2]
  expect game.advance(1529, quick) is none and game.in_flight is not none
  expect game.advance(1, quick) is none and game.in_flight is none
}

test "a round that's under way can be given up, but not just left" {
  var game = with_three_falling()
  if each(false, true) { _ = game.land_now() }
  expect not game.move_on(:day(:friday, 1)) and game.day == :monday
  game.give_up(:day(:friday, 1))
  expect game.day == :friday and game.round.evidence.drops.is_empty()
}

test "a handful lands once, even if its whole flight fits in one frame" {
  var game = with_three_falling()
  expect game.advance(5000, quick) is not none and game.in_flight is none
  game.close_trap()
  expect game.land_now() is none and game.round.evidence.drops.size == 1
}

test "a run pays for a handful as it's let go, and not for an empty or interrupted press" {
  var game = with_three_falling(deal: :run(Run(1)))
  expect game.run?.drops_left == 7 and game.round.evidence.drops.is_empty()
  _ = game.open_trap()
  game.close_trap()
  _ = game.open_trap()
  _ = game.advance(300, quick)
  game.put_back()
  expect game.run?.drops_left == 7 and game.round.evidence.drops.size == 1
}

test "a run's purse can be left half solved, and comes back with the same rings" {
  var game = with_three_falling(deal: :run(run_at(3)))
  run = copy game.run else panic("it's a run")
  _ = game.land_now()
  known = copy game.round.evidence
  expect game.move_on(:day(:friday, 1)) and game.run is none
  expect game.move_on(:run(run)) and game.day == :thursday and game.round.evidence == known
}

test "the trap stays shut from when the last drop is let go" {
  var run = Run(1)
  for _ in 0..7 { run.spend(whole_purse(run)) }
  var game = with_three_falling(deal: :run(run))
  expect game.open_trap() is not none and not game.track.is_open()
  expect game.run?.is_over() == true
}

test "ending a run puts back the coins in the pan, and the trap stays shut" {
  var game = Game(:run(Run(1)))
  _ = game.open_trap()
  _ = game.advance(300, quick)
  game.end_run()
  game.close_trap()
  _ = game.open_trap()
  expect not game.track.is_open() and game.run?.drops_left == 8
}

test "a run pays nothing for an empty place, and a handful across one comes back as it rang" {
  var run = wednesday_run()
  run.spend(handful_from("..x......."))
  var game = Game(:run(run))
  _ = game.advance(250, quick)
  _ = game.open_trap()
  _ = game.advance(100, quick)
  game.close_trap()
  expect game.run == run and game.in_flight is none

  _ = game.advance(700, quick)
  _ = game.open_trap()
  _ = game.advance(400, quick)
  game.close_trap()
  expect game.land_now()?.drop == Drop { handful: handful_from("oo-o......"), rang_false: false }
  expect game.run?.drops_left == 9 and game.run?.round().evidence == game.round.evidence
}
