// The browser's Web Audio. It's behind a port so that tests can listen.
import browser

pub type Wave = sine | triangle | sawtooth | square

// It starts at `volume` after `delay` seconds, and fades away over `seconds`.
pub data Tone { wave: Wave, frequency: F64, volume: F64, seconds: F64, delay: F64 }

pub port Speaker {
  prepare()
  resume() within forever -> resumed | refused
  is_running() -> Bool
  play(tone: Tone)
}

var audio: AudioContext? = none

pub data WebAudio {}

pub WebAudio is Speaker {
  fn prepare(self) {
    if speaker.audio is none and window.supports("AudioContext") { speaker.audio = AudioContext() }
  }

  fn resume(self) -> Speaker.resume {
    context = speaker.audio else return :refused
    await context.resume() catch _ { return :refused }
    :resumed
  }

  fn is_running(self) -> Bool { speaker.audio is some(context) and context.state is :running }

  fn play(self, tone: Tone) {
    context = speaker.audio else panic("only a speaker that's running is given a tone")
    start = context.current_time + tone.delay
    source = OscillatorNode(context, frequency: tone.frequency, type: shape_of(tone.wave))
    fader = GainNode(context)
    fader.gain.set_value_at_time(tone.volume, start)
    fader.gain.exponential_ramp_to_value_at_time(0.0005, start + tone.seconds)
    source.connect(fader)
    fader.connect(context.destination)
    source.start(start)
    source.stop(start + tone.seconds)
  }
}

table shape_of(wave: Wave) -> OscillatorType {
  :sine     => :sine
  :triangle => :triangle
  :sawtooth => :sawtooth
  :square   => :square
}
