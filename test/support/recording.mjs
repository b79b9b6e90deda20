// Measures recorded sound. Times are in seconds.

// This isn't the rate at which phrases are worked out, so mixing up the two changes a pitch.
export const rate = 48_000

export class Recording {
  constructor(left, right) {
    this.ears = [left, right]
  }

  #between(from, to) {
    return this.ears.map(ear => ear.subarray(Math.round(from * rate), Math.round(to * rate)))
  }

  peak(from, to) {
    const peakOf = ear => ear.reduce((most, sample) => Math.max(most, Math.abs(sample)), 0)
    return Math.max(...this.#between(from, to).map(peakOf))
  }

  // The root mean square in each ear.
  #levels(from, to) {
    const energy = ear => ear.reduce((sum, sample) => sum + sample * sample, 0)
    return this.#between(from, to).map(ear => Math.sqrt(energy(ear) / ear.length))
  }

  level(from, to) {
    return Math.hypot(...this.#levels(from, to))
  }

  // From -1, for all in the left ear, to 1.
  side(from, to) {
    const [left, right] = this.#levels(from, to)
    return (right - left) / (right + left)
  }

  // The level of just one pitch, measured over each 25 ms.
  levelAt(hertz, from, to) {
    const size = rate / 40
    const wave = shape => Float64Array.from({ length: size }, (_, index) =>
      shape(2 * Math.PI * hertz * index / rate) * Math.sin(Math.PI * index / size) ** 2)
    const [cosine, sine] = [wave(Math.cos), wave(Math.sin)]
    let power = 0, windows = 0
    for (const ear of this.#between(from, to)) {
      for (let start = 0; start + size <= ear.length; start += size / 2, windows++) {
        let real = 0, imaginary = 0
        for (let index = 0; index < size; index++) {
          real += ear[start + index] * cosine[index]
          imaginary += ear[start + index] * sine[index]
        }

        power += real * real + imaginary * imaginary
      }
    }

    return 4 * Math.sqrt(power / windows) / size
  }
}
