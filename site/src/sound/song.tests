// How strong one frequency is in some samples, measured over each 20 ms.
fn power_at(samples: [F32], hertz: F64) -> F64 {
  var power = 0.0
  for window in samples.chunks(640) {
    var real = 0.0, imaginary = 0.0
    for index, sample in window {
      angle = tau * hertz * F64(index) / F64(sample_rate)
      real += F64(sample) * angle.cos()
      imaginary += F64(sample) * angle.sin()
    }

    power += real * real + imaginary * imaginary
  }

  power
}

test "every phrase is loud enough to hear, never clips, and loops without a click" {
  samples = phrase(each(Kind.cicada, Kind.katydid), each(0..=7))
  peak = samples.map(sample => F64(sample).abs()).max() else 0.0
  expect 0.5 < peak < 1.0
  expect F64(samples[0]).abs() < 0.01 and F64(samples[samples.size - 1]).abs() < 0.01
}

test "a phrase is sung on its note, and not on the ones beside it" {
  (kind, hertz) = each((Kind.cicada, 880.0), (Kind.katydid, 1760.0))
  samples = phrase(kind, 3)
  expect power_at(samples, hertz) > 3.0 * power_at(samples, hertz * 1.122)
  expect power_at(samples, hertz) > 3.0 * power_at(samples, hertz / 1.189)
}

test "the notes are D, E, F sharp, A and B, and a katydid's are an octave up" {
  for note, hertz in [587.3, 659.3, 740.0, 880.0, 987.8, 1174.7, 1318.5, 1480.0] {
    expect (pitch(:cicada, note) - hertz).abs() < 0.1
    expect (pitch(:katydid, note) - 2.0 * hertz).abs() < 0.2
  }
}
