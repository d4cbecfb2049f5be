// The game's sounds, which are all synthesized. None says more than the picture does.
import ./evidence { Drop }
import ./preferences
import ./speaker { Speaker, Tone, Wave }

// Any of these notes sound well together. They're a pentatonic scale, in hertz.
const bell_notes = [1046.5, 1568.0, 1318.5, 2093.0, 1760.0, 2349.3]

// These clash, so a false ring buzzes.
const clank_notes = [147.0, 156.0, 221.0, 409.0]

// A browser allows sound only from a click or a key press, so the controls call this.
pub fn prepare() {
  if not preferences.is_muted { Speaker.prepare() }
}

// On a touch screen, sound is held back until the finger is lifted.
pub action resume() {
  restart if running

  // If the browser refuses, the game goes on in silence.
  _ = await Speaker.resume()
}

// A handful may ring before the trap's button is next pressed.
pub fn toggle_mute() {
  preferences.toggle_sound()
  prepare()
  resume()
}

// The pitch rises as the pan fills, so that coins can be counted by ear.
pub fn catch_coin(handful_size: Size) {
  play(:triangle, 620.0 + 45.0 * F64(handful_size), volume: 0.12, seconds: 0.07)
}

pub fn ring(drop: Drop) {
  // A true handful is given only pure tones, and a false one only harsh ones.
  claim before play(wave: wave) { (wave is :sine) == not drop.rang_false }

  if drop.rang_false {
    for note in clank_notes {
      play(:sawtooth, note, volume: 0.09, seconds: 0.3)
      play(:square, note, volume: 0.03, seconds: 0.15, delay: 0.17)
    }
  } else {
    chime(bell_notes[..min(drop.handful.size(), bell_notes.size)], 0.035)
  }
}

pub fn award(stars: Size) { chime(bell_notes[..stars + 1].sorted(), 0.16) }

// These are the shop's bells, going down.
pub fn close_shop() {
  chime(bell_notes[..4].sorted().reversed().map(note => note / 2.0), 0.4)
}

fn chime(notes: [F64], gap: F64) {
  for index, note in notes {
    delay = gap * F64(index)
    play(:sine, note, volume: 0.1, seconds: 1.6, delay: delay)

    // An overtone that isn't a harmonic is what makes it sound like metal.
    play(:sine, note * 2.76, volume: 0.025, seconds: 0.6, delay: delay)
  }
}

fn play(wave: Wave, frequency: F64, volume: F64, seconds: F64, delay: F64 = 0.0) {
  // A browser would save up the tones that it can't play yet, and then sound them all together.
  claim before Speaker.play(_) { last Speaker.is_running returned true }

  if preferences.is_muted or not Speaker.is_running() { return }
  Speaker.play(Tone { wave, frequency, volume, seconds, delay })
}
