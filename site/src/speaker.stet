// The sounds of a throw, which are made from noise and plain tones.
import browser
import random

pub type Cue = whoosh | splash | thud | fanfare

// A test can't hear a browser, so it listens here.
pub port Speaker {
  play(cue: Cue)

  // Cuts off whatever is still sounding.
  stop()
}

// A browser allows sound only after a click or a key press, so this is made for the first throw.
var audio: AudioContext? = none

// Every sound goes out through this, so unplugging it stops them all.
var outlet: GainNode? = none

pub data BrowserSpeaker {}

pub BrowserSpeaker is Speaker {
  fn play(self, cue: Cue) {
    if not window.supports("AudioContext") { return }
    context = speaker.audio else AudioContext()
    speaker.audio = context
    output = speaker.outlet else GainNode(context)
    speaker.outlet = output
    output.connect(context.destination)
    match cue {
      :whoosh => hiss(output, from: 350.0, to: 1500.0, loudness: 0.25, attack: 0.25)
      :splash => hiss(output, from: 2800.0, to: 450.0, loudness: 0.5, attack: 0.02)
      :thud => tone(output, 98.0, 0.0)
      :fanfare => for i, pitch in [392.0, 493.9, 587.3, 784.0] {
        tone(output, pitch, F64(i) * 0.11)
      }
    }
  }

  fn stop(self) {
    if speaker.outlet is some(output) { output.disconnect() }
    speaker.outlet = none
  }
}

// A second of noise, through a filter that slides from one pitch to another.
fn hiss(output: GainNode, from: F64, to: F64, loudness: F64, attack: F64) {
  context = output.context
  rate = 22050
  var rng = random.new(1)
  var samples = List.filled_by(rate, _ => F32(rng.float() * 2.0 - 1.0))
  buffer = context.create_buffer(1, rate, rate)
  buffer.copy_to_channel(samples, 0)

  now = context.current_time
  filter = BiquadFilterNode(context, type: :bandpass)
  filter.frequency.set_value_at_time(from, now)
  filter.frequency.exponential_ramp_to_value_at_time(to, now + 0.7)
  filter.connect(envelope(output, now, loudness, attack))
  source = AudioBufferSourceNode(context, buffer: buffer)
  source.connect(filter)
  source.start(now)
}

fn tone(output: GainNode, pitch: F64, delay: F64) {
  context = output.context
  start = context.current_time + delay
  source = OscillatorNode(context, frequency: pitch, type: :triangle)
  source.connect(envelope(output, start, 0.18, 0.01))
  source.start(start)
  source.stop(start + 1.0)
}

// A way to the speakers that swells, and has died away a second after it starts.
fn envelope(output: GainNode, start: F64, loudness: F64, attack: F64) -> GainNode {
  volume = GainNode(output.context)
  volume.gain.set_value_at_time(0, start)
  volume.gain.linear_ramp_to_value_at_time(loudness, start + attack)
  volume.gain.exponential_ramp_to_value_at_time(0.001, start + 1.0)
  volume.connect(output)
  volume
}
