#!/usr/bin/env node
// Listens to what the built page really sends to the speakers, which a page test can't hear. Times
// are in seconds from the press of Listen, at midnight, and 24 minutes pass in each.
import assert from 'node:assert/strict'
import { test } from 'node:test'
import { record } from './support/browser.mjs'

const minutesPerSecond = 24
const period = 1488

// The pentatonic scale on D, in hertz. A katydid sings an octave higher.
const scale = [587, 659, 740, 880, 988, 1174, 1318, 1480]
const pitchOf = ({ kind, note }) => scale[note] * (kind === 'katydid' ? 2 : 1)
const pitches = [...scale, ...scale.map(hertz => 2 * hertz)]

// A voice has faded this long after its singer stops, and the garden's echo this long after.
const fadeSeconds = 0.15
const echoSeconds = 1.3

// A singer is given by its kind, its note and the seconds at which its first song starts and ends.
function insect({ kind, note, from, to }, name) {
  return { name, kind, genes: { period, song: (to - from) * minutesPerSecond, note } }
}

function darkCage(singer, place) {
  const middle = period * (singer.kind === 'cicada' ? 3 : 1) / 4
  const minutesPastDusk = middle - (singer.from + singer.to) / 2 * minutesPerSecond
  const clock = { period, phase: (minutesPastDusk + period) % period * 60 }
  return {
    singer: { insect: insect(singer, `Singer ${place}`), clock },
    lighting: { shade: { up_at: 720, down_at: 720 }, lamp: { lit_at: 0, burns_for: 0 } },
  }
}

function savedGame(singers) {
  const entries = singers.map(() => ({ sung: { stretches: [] }, lit: { stretches: [] } }))
  const today = { number: 1, entries }
  return { watch: { cages: singers.map(darkCage), minute: 0, today, past: [] } }
}

function assertSilent(sound, from, to) {
  assert.ok(sound.peak(from, to) < 0.0001, `something is heard between ${from} s and ${to} s`)
}

// Checks that one voice is heard from the start of a song until its end, and no longer.
function assertSolo(sound, singer, from, to) {
  assert.ok(sound.peak(from, from + 0.1) > 0.05, `the song at ${from} s doesn't start on time`)
  for (let at = from; at < to; at += 0.5) {
    const level = sound.level(at, at + 0.5)
    assert.ok(0.025 < level && level < 0.2, `the level at ${at} s is ${level}`)
  }

  const levels = pitches.map(hertz => sound.levelAt(hertz, from, to))
  assert.equal(pitches[levels.indexOf(Math.max(...levels))], pitchOf(singer), `pitch at ${from} s`)
  assert.ok(sound.level(to + fadeSeconds, to + 0.4) < 0.008, `the song goes on after ${to} s`)
}

// Each song is longer than two phrases. Each kind has several notes, and each note both kinds.
const soloists = [['cicada', 0], ['katydid', 0], ['cicada', 3], ['katydid', 7], ['cicada', 7],
  ['katydid', 3]]
  .map(([kind, note], place) => ({ kind, note, from: 2 + 10 * place, to: 9.5 + 10 * place }))

test('each cage is heard, on its note and from its side, just while the chart marks it', async () => {
  const marked = []
  const sound = await record(savedGame(soloists), 74, async tab => {
    await tab.click('Listen')
    await tab.waitUntil(74)
    for (const place of soloists.keys()) marked.push(await tab.marked(1, place))
    marked.push(await tab.marked(2, 0))
  })

  // The first singer comes round again, 48 minutes later than on the day before.
  const songs = [...soloists, { ...soloists[0], from: 64, to: 71.5 }]
  assert.deepEqual(marked, songs.map(({ from, to }) =>
    [[from % 60 * minutesPerSecond, to % 60 * minutesPerSecond]]))

  let quietFrom = 0
  for (const song of songs) {
    assertSilent(sound, quietFrom, song.from - 0.01)
    assertSolo(sound, song, song.from, song.to)
    quietFrom = song.to + echoSeconds
  }

  assertSilent(sound, quietFrom, 74)
  const sides = soloists.map(({ from, to }) => sound.side(from, to))
  assert.ok(sides[2] < 0 && sides[3] > 0 && sides.slice(1).every((side, i) => side > sides[i]))
})

// Note 5 is an overtone of note 0, so it sings throughout that one's song.
const chorus = [[3, 1, 9], [0, 5, 11], [4, 2, 14], [5, 3, 13], [1, 6, 12], [2, 4, 10]]
  .map(([note, from, to]) => ({ kind: 'katydid', note, from, to }))

test('singers join and leave a chorus without disturbing the rest, and it never clips', async () => {
  const sound = await record(savedGame(chorus), 16, tab => tab.click('Listen'))
  for (const [place, singer] of chorus.entries()) {
    for (let at = 0; at < 16; at++) {
      const level = sound.levelAt(pitchOf(singer), at + fadeSeconds, at + 0.99)
      const [least, most] = singer.from <= at && at < singer.to ? [0.045, 0.13] : [0, 0.008]
      assert.ok(least <= level && level < most, `cage ${place} has a level of ${level} at ${at} s`)
    }
  }

  assert.ok(sound.peak(0, 16) < 1)
})

test('of two singers with the same voice, both are heard, and either can stop alone', async () => {
  const twin = { kind: 'cicada', note: 2 }
  const later = { ...twin, from: 30, to: 35 }
  const singers = [{ ...twin, from: 1, to: 6 }, later, later, later, later,
    { ...twin, from: 4, to: 10 }]
  const sound = await record(savedGame(singers), 12, tab => tab.click('Listen'))
  assert.ok(sound.side(1, 4) < -0.5 && sound.side(6.5, 10) > 0.5)
  assert.ok(Math.abs(sound.side(4, 6)) < 0.2)
  assert.ok(sound.level(6.5, 10) > 0.025)
  assertSilent(sound, 10 + echoSeconds, 12)
})

test('Mute, Pause and Skip silence all six, who are heard again when they should be', async () => {
  const singers = chorus.map(singer => ({ ...singer, from: 0, to: 12 }))
  const presses = [[0, 'Listen'], [2, 'Mute'], [4, 'Mute'], [6, 'Pause'], [8, 'Listen'],
    [10, 'Skip to midnight']]
  const sound = await record(savedGame(singers), 14, async tab => {
    for (const [at, label] of presses) {
      if (at > 0) await tab.waitUntil(at)
      await tab.click(label)
    }
  })

  for (const at of [0, 4, 8, 12]) {
    for (const singer of singers) assert.ok(sound.levelAt(pitchOf(singer), at, at + 2) > 0.045)
  }

  for (const at of [2, 6, 10]) assertSilent(sound, at + echoSeconds, at + 1.99)
  assert.ok(sound.peak(0, 14) < 1)
})

// A nymph's next dusk is at 18:00, which is at 45 s, so this one's last midnight was at -1.5 s.
test("a newcomer's voice takes the place of the singer that it replaces", async () => {
  const leaver = { kind: 'katydid', note: 1, from: 0, to: 10 }
  const nymph = { kind: 'katydid', note: 4, from: -7.5, to: 4.5 }
  const game = savedGame([leaver, ...soloists.slice(1)])
  game.nursery = { katydids: { young: [insect(nymph, 'Wick')] } }
  const sound = await record(game, 8, async tab => {
    await tab.click('Listen')
    await tab.waitUntil(2)
    await tab.click('Move Wick in')
    await tab.click('Replace Singer 0')
  })

  assert.ok(sound.levelAt(pitchOf(leaver), 0, 2) > 0.045)
  assert.ok(sound.levelAt(pitchOf(leaver), 2 + fadeSeconds, 3) < 0.008)
  assertSolo(sound, nymph, 2, 4.5)
  assertSilent(sound, 4.5 + echoSeconds, 8)
})

test('sound that a phone has suspended comes back at the next press of Listen', async () => {
  const sound = await record(savedGame(soloists), 11, async tab => {
    await tab.click('Listen')
    await tab.waitUntil(3)
    await tab.interrupt()
    await tab.waitUntil(5)
    await tab.click('Pause')
    await tab.click('Listen')
  })

  assertSilent(sound, 3.1, 4.99)
  assertSolo(sound, soloists[0], 5, 9.5)
})
