// What the kitchen sounds like.
import ../rules/kitchen { Noise }
import ./speaker { Speaker, Tone }

pub var is_on = true

pub fn toggle() { @is_on = not @is_on }

pub fn hear(noise: Noise) {
  play(match noise {
    :clink(speed) => ring(1480.0, min(speed / 1200.0, 0.16), 0.22)
    :smash => clatter()
  })
}

pub fn ring_bell() { play(ring(1760.0, 0.14, 1.8)) }

fn play(tones: List<Tone>) {
  if @is_on { Speaker.play(tones) }
}

// A struck disc's overtones aren't whole multiples of its note, which is what makes it sound hard.
fn ring(hertz: F64, volume: F64, seconds: F64) -> List<Tone> {
  [1.0, 1.73, 2.33, 3.91].map(ratio => Tone {
    hertz: hertz * ratio,
    volume: volume / ratio / ratio,
    seconds: seconds / ratio,
  })
}

// A thud, and then the pieces landing.
fn clatter() -> List<Tone> {
  pieces = List.filled_by(16, i => Tone {
    hertz: F64(1300 + i * 1777 % 4300),
    volume: 0.1 / (1.0 + F64(i) / 4.0),
    seconds: 0.11,
    delay: F64(i * i) / 700.0,
  })

  [Tone { hertz: 120.0, volume: 0.25, seconds: 0.14 }] + pieces
}
