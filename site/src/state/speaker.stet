// China and a service bell, made out of sine waves that die away.
import browser

pub data Tone { hertz: F64, volume: F64, seconds: F64, delay: F64 = 0.0 }

pub port Speaker {
  play(tones: List<Tone>)
}

// A browser allows sound only after a click or a key press, so the context waits for the first
// note.
var audio: AudioContext? = none

pub data WebAudio {}

pub WebAudio is Speaker {
  fn play(self, tones: List<Tone>) { sound_all(tones) }
}

fn sound_all(tones: [Tone]) {
  if @audio is none and window.supports("AudioContext") { @audio = AudioContext() }
  context = @audio else return
  for tone in tones { sound(context, tone) }
}

fn sound(context: AudioContext, tone: Tone) {
  start = context.current_time + tone.delay
  wave = OscillatorNode(context, frequency: tone.hertz)
  fade = GainNode(context)
  fade.gain.set_value_at_time(tone.volume, start)
  fade.gain.exponential_ramp_to_value_at_time(0.0001, start + tone.seconds)
  wave.connect(fade)
  fade.connect(context.destination)
  wave.start(start)
  wave.stop(start + tone.seconds)
}
