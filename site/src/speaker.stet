// The browser's loudspeaker. It's behind a port, so that a test can listen to it.
import browser

pub data Tone { frequency: F64, volume: F64, seconds: F64, delay: F64 }

pub port Speaker {
  // Tones are dropped until this has been called, which a browser allows only during a press.
  switch_on()
  play(tone: Tone)
}

var audio: AudioContext? = none

pub data WebAudio {}

pub WebAudio is Speaker {
  fn switch_on(self) {
    if speaker.audio is none and window.supports("AudioContext") { speaker.audio = AudioContext() }
  }

  fn play(self, tone: Tone) {
    context = speaker.audio else return
    start = context.current_time + tone.delay
    oscillator = OscillatorNode(context, frequency: tone.frequency, type: :triangle)
    envelope = GainNode(context)
    envelope.gain.set_value_at_time(tone.volume, start)
    envelope.gain.exponential_ramp_to_value_at_time(0.001, start + tone.seconds)
    oscillator.connect(envelope)
    envelope.connect(context.destination)
    oscillator.start(start)
    oscillator.stop(start + tone.seconds)
  }
}
