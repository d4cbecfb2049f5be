import test_tabs { wait }
import ./helpers { handful_from, wednesday_run }
import ./player {
  choose_run, end_run, gather, halve, let_go, open_kept_run, open_page, turn_wheel_to,
}

// It fails the test if it's given a tone that the player wouldn't hear at once.
data FakeSpeaker { is_prepared: Bool = false, is_held_back: Bool = false }

FakeSpeaker is Speaker {
  fn prepare(edit self) { @is_prepared = true }

  fn resume(edit self) -> Speaker.resume {
    @is_held_back = false
    :resumed
  }

  fn is_running(self) -> Bool { @is_prepared and not @is_held_back }

  fn play(self, _tone: Tone) {
    if not @is_prepared { panic("this tone would be lost") }
    if @is_held_back { panic("this tone would be saved up, and heard late") }
  }
}

with test_tabs, Speaker = FakeSpeaker {}

fn tones_during(steps: fn()) -> List<Tone> {
  earlier = Speaker.play.calls.size
  steps()
  Speaker.play.calls[earlier..].map(call => call.args.tone)
}

test "each coin that's caught ticks once, a little higher than the last" {
  tab = open_page()
  ticks = tones_during(() => gather(tab, 1, 3))
  expect ticks.map(tone => tone.frequency) == [665.0, 710.0, 755.0]
}

test "an empty place makes no tick, and doesn't raise the next one" {
  var run = wednesday_run()
  run.spend(handful_from("..x......."))
  tab = open_kept_run(run)
  tab.press("m")
  turn_wheel_to(tab, 2.5)
  alone = tones_during(() => {
    tab.key_down("space")
    turn_wheel_to(tab, 3.5)
    tab.key_up("space")
    wait(1s)
  })

  expect alone.is_empty()
  expect tones_during(() => gather(tab, 1, 3)).map(tone => tone.frequency) == [665.0, 710.0, 755.0]
}

test "a handful chimes if its ripple is clean, and buzzes if it's jagged" {
  tab = open_page()
  for first in [1, 5] {
    gather(tab, first, 4)
    var rang_false = false
    ring = tones_during(() => rang_false = let_go(tab))
    expect not ring.is_empty() and ring.all(tone => (tone.wave == :sine) != rang_false)
  }
}

test "a finished day is greeted once, with a note for each star and one more" {
  tab = open_page()
  _ = halve(tab, then_wait: 0s)

  // Each note has an overtone.
  expect tones_during(() => wait(5s)).size == 2 * 4
}

test "muting silences a game that has been heard" {
  tab = open_page()
  gather(tab, 1, 8)
  tab.press("m")
  expect tones_during(() => _ = let_go(tab)).is_empty()
  expect tones_during(() => _ = halve(tab)).is_empty()
}

test "unmuting in the middle of a cut gets the speaker ready for its ring" {
  tab = open_page()
  tab.press("m")
  gather(tab, 1, 4)
  tab.press("m")
  expect not tones_during(() => _ = let_go(tab)).is_empty()
}

type Stage = before_the_cut | while_gathering | while_falling

test "the next ring is heard, whenever and however the sound is turned on" {
  (stage, by_key) = (each(Stage.all), each(false, true))
  tab = open_page()
  tab.press("m")
  for now in Stage.all {
    if now == :while_gathering { gather(tab, 1, 2) }
    if now == :while_falling { tab.key_up("space") }
    if now != stage { continue }
    if by_key { tab.press("m") } else { tab.click("Mute") }
  }

  expect not tones_during(() => wait(400ms)).is_empty()
}

// A browser holds sound back until the first touch ends.
test "a first touch saves up no ticks" with Speaker = FakeSpeaker { is_held_back: true } {
  tab = open_page()
  expect tones_during(() => gather(tab, 1, 6)).is_empty()
  expect not tones_during(() => _ = let_go(tab)).is_empty()
  expect tones_during(() => gather(tab, 1, 2)).size == 2
}

test "the shop closes once, to four falling notes" {
  tab = open_page()
  choose_run(tab)
  _ = halve(tab, then_wait: each(0s, 2s))
  tones = tones_during(() => {
    end_run(tab)
    wait(5s)
  })

  // Each note has an overtone.
  expect tones.chunks(2).map(note => note[0].frequency) == [1046.5, 784.0, 659.25, 523.25]
}
