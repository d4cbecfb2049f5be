import test_tabs { BrowserTab, open_tab, wait }
import ./player { gather, halve_monday, let_go }

data FakeSpeaker {}

FakeSpeaker is Speaker {
  fn prepare(self) {}
  fn resume(self) -> Speaker.resume { :resumed }
  fn play(self, _tone: Tone) {}
}

with test_tabs, Speaker = FakeSpeaker {}

fn open_with_sound() -> BrowserTab {
  tab = open_tab("/")
  tab.set_frame_rate(12)
  tab
}

fn tones_during(steps: fn()) -> List<Tone> {
  earlier = Speaker.play.calls.size
  steps()
  Speaker.play.calls[earlier..].map(call => call.args.tone)
}

test "each coin that's caught ticks once, a little higher than the last" {
  tab = open_with_sound()
  ticks = tones_during(() => gather(tab, 1, 3))
  expect ticks.map(tone => tone.frequency) == [665.0, 710.0, 755.0]
}

test "a handful chimes if its ripple is clean, and buzzes if it's jagged" {
  tab = open_with_sound()
  for first in [1, 5] {
    gather(tab, first, 4)
    var rang_false = false
    ring = tones_during(() => rang_false = let_go(tab))
    expect not ring.is_empty() and ring.all(tone => (tone.wave == :sine) != rang_false)
  }
}

test "a finished day is greeted once, with a note for each star and one more" {
  tab = open_with_sound()
  _ = halve_monday(tab, then_wait: 0s)

  // Each note has an overtone.
  expect tones_during(() => wait(5s)).size == 2 * 4
}

test "muting silences a game that has been heard" {
  tab = open_with_sound()
  gather(tab, 1, 8)
  tab.press("m")
  expect tones_during(() => _ = let_go(tab)).is_empty()
  expect tones_during(() => _ = halve_monday(tab)).is_empty()
}

test "unmuting in the middle of a cut gets the speaker ready for its ring" {
  tab = open_with_sound()
  tab.press("m")
  gather(tab, 1, 4)
  tab.press("m")
  _ = let_go(tab)
  expect not Speaker.prepare.calls.is_empty()
}
