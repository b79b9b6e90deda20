// Works out the samples of each kind's song, as one phrase that can be played in a loop.
import math { pi, tau }
import random
import ../rules/insect { Kind, Note }

pub const sample_rate = 32_000

// The notes are a pentatonic scale on D, so that any singers who overlap are in harmony.
const semitones = [0.0, 2.0, 4.0, 7.0, 9.0, 12.0, 14.0, 16.0]
const lowest_pitch = 587.33

// A katydid sings an octave above a cicada.
pub fn pitch(kind: Kind, note: Note) -> F64 {
  octaves = semitones[note] / 12.0 + (if kind == :katydid { 1.0 } else { 0.0 })
  lowest_pitch * 2.0.pow(octaves)
}

pub fn phrase(kind: Kind, note: Note) -> List<F32> {
  // Higher voices are quicker, so that two singers soon fall out of step.
  beat = 0.42 - 0.021 * F64(note)
  match kind {
    :cicada => cicada(pitch(kind, note), beat)
    :katydid => katydid(pitch(kind, note), beat, 3 + note % 3)
  }
}

// A katydid scrapes its wings in short chirps of a few pulses each, and ends on a long trill.
fn katydid(hertz: F64, beat: F64, pulses_per_chirp: Int) -> List<F32> {
  pulse = beat / 9.0
  var samples = List<F32>()
  for pulses in [pulses_per_chirp, pulses_per_chirp, pulses_per_chirp, 22] {
    for index in 0..pulses {
      swell = 0.55 + 0.45 * (pi * (F64(index) + 0.5) / F64(pulses)).sin()
      add_scrape(edit samples, hertz, pulse, 0.7 * swell)
    }

    samples.grow_by(sample_count(4.0 * pulse), 0.0)
  }

  samples
}

// The pitch sags a little as the wing slows down.
fn add_scrape(edit samples: List<F32>, hertz: F64, seconds: F64, loudness: F64) {
  count = sample_count(seconds)
  for index in 0..count {
    done = F64(index) / F64(count)
    angle = tau * hertz * seconds * done * (1.01 - 0.012 * done)
    envelope = (pi * done.pow(0.6)).sin().pow(2.0)
    tone = angle.sin() + 0.3 * (2.0 * angle).sin() + 0.12 * (3.0 * angle).sin()
    samples.push(F32(loudness * envelope * tone))
  }
}

// A cicada calls four times and then holds a long note, all on one buzz.
fn cicada(hertz: F64, beat: F64) -> List<F32> {
  var samples = List<F32>()
  for beats in [1.0, 1.0, 1.0, 1.0, 4.5] { add_buzz(edit samples, hertz, beats * beat) }
  samples
}

// The buzz is a drum that clicks once in eight waves, which keeps it in tune with the note. As the
// call swells, it slides up to its pitch and grows brighter.
fn add_buzz(edit samples: List<F32>, hertz: F64, seconds: F64) {
  count = sample_count(seconds)
  var hiss = random.new(count), waves = 0.0
  for index in 0..count {
    swell = (pi * F64(index) / F64(count)).sin().pow(0.7)
    waves += hertz * (0.97 + 0.03 * min(1.0, 1.5 * swell)) / F64(sample_rate)
    since_click = waves / 8.0 - (waves / 8.0).floor()
    click = min(1.0, 10.0 * since_click) * (1.0 - since_click).pow(1.5)
    angle = tau * waves
    shimmer = 0.6 * (4.0 * angle).sin() + 0.35 * (6.0 * angle).sin() + 0.5 * (hiss.float() - 0.5)
    tone = 0.7 * angle.sin() + 0.3 * (2.0 * angle).sin() + swell * shimmer
    samples.push(F32(0.45 * swell * (0.15 + 0.85 * click) * tone))
  }
}

// What the garden sends back from one sharp sound, which is noise that dies away.
pub fn echo(seed: Int, count: Int) -> List<F32> {
  var noise = random.new(seed), samples = List<F32>()
  for index in 0..count {
    samples.push(F32((noise.float() - 0.5) * (1.0 - F64(index) / F64(count)).pow(4.0)))
  }

  samples
}

fn sample_count(seconds: F64) -> Int {
  (seconds * F64(sample_rate)).to_int() else panic("a sound has a finite length")
}
