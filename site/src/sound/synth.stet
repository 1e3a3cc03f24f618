// Makes each voice out of Web Audio's oscillators. Times here are seconds on the audio clock.
import browser
import ./score { Note, Voice }

// One oscillator of a voice. `ratio` multiplies the note's frequency, and `share` its length.
data Partial { wave: OscillatorType = :sine, ratio: F64 = 1.0, level: F64, share: F64 = 1.0 }

// A voice that's held keeps its level to the end of the note, and any other dies away. `tremolo` is
// how many times a second its level swings, which the ear takes for roughness.
data Patch { partials: List<Partial>, is_held: Bool = false, tremolo: F64? = none }

fn patch_for(voice: Voice) -> Patch {
  match voice {
    :flute => held([Partial { level: 0.26 }, Partial { wave: :triangle, ratio: 2.0, level: 0.05 }])
    :marimba =>
      struck([Partial { level: 0.5, share: 2.0 }, Partial { ratio: 4.0, level: 0.12, share: 0.5 }])
    :tick => struck([Partial { wave: :triangle, level: 0.12 }])
    :bell => struck([
      Partial { level: 0.3 },
      Partial { ratio: 2.0, level: 0.1, share: 0.6 },
      Partial { ratio: 3.0, level: 0.04, share: 0.3 },
    ])
    :harp => struck([Partial { wave: :triangle, level: 0.11 }])
    :bass => held([Partial { wave: :triangle, level: 0.11 }])
    // Both rough voices are pairs of tones that are out of tune with each other.
    :flutter => Patch {
      ..held([
        Partial { wave: :triangle, ratio: 0.97, level: 0.3 },
        Partial { ratio: 1.03, level: 0.2 },
      ]),
      tremolo: 16.0,
    }
    :buzz => Patch {
      ..held([
        Partial { wave: :sawtooth, ratio: 0.5, level: 0.2 },
        Partial { wave: :sawtooth, ratio: 1.06, level: 0.16 },
      ]),
      tremolo: 55.0,
    }
  }
}

fn held(take partials: List<Partial>) -> Patch { Patch { partials, is_held: true } }
fn struck(take partials: List<Partial>) -> Patch { Patch { partials } }

pub fn schedule(context: AudioContext, output: AudioNode, note: Note, start: F64) {
  patch = patch_for(note.voice)
  seconds = F64(note.length_ms) / 1000.0
  panner = StereoPannerNode(context, pan: F64(note.pan) / 100.0)
  panner.connect(output)
  mix = GainNode(context)
  mix.connect(panner)
  if patch.tremolo is some(rate) { add_tremolo(context, mix, rate, start, start + seconds) }
  for partial in patch.partials {
    end = start + seconds * partial.share
    level = partial.level * F64(note.loudness) / 100.0
    volume = envelope(context, level, patch.is_held, start, end)
    volume.connect(mix)
    sound(context, partial.wave, hertz(note.pitch) * partial.ratio, volume, start, end)
  }
}

fn hertz(pitch: Int) -> F64 { 440.0 * (2.0).pow(F64(pitch - 69) / 12.0) }

// A note that started or stopped at full level would click.
fn envelope(context: AudioContext, level: F64, is_held: Bool, start: F64, end: F64) -> GainNode {
  volume = GainNode(context, gain: 0)
  volume.gain.set_value_at_time(0, start)
  if is_held {
    volume.gain.linear_ramp_to_value_at_time(level, start + 0.025)
    volume.gain.set_value_at_time(level, end - 0.05)
    volume.gain.linear_ramp_to_value_at_time(0, end)
  } else {
    volume.gain.linear_ramp_to_value_at_time(level, start + 0.006)
    volume.gain.exponential_ramp_to_value_at_time(level / 200.0, end)
  }

  volume
}

fn add_tremolo(context: AudioContext, mix: GainNode, rate: F64, start: F64, end: F64) {
  mix.gain.value = 0.5
  depth = GainNode(context, gain: 0.5)
  depth.connect(mix.gain)
  sound(context, :sine, rate, depth, start, end)
}

fn sound(
  context: AudioContext,
  wave: OscillatorType,
  frequency: F64,
  output: AudioNode,
  start: F64,
  end: F64,
) {
  oscillator = OscillatorNode(context, frequency: frequency, type: wave)
  oscillator.connect(output)
  oscillator.start(start)
  oscillator.stop(end)
}
