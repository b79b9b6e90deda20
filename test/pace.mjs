#!/usr/bin/env node
// A real timer is a little late, and seldom by a whole number of milliseconds. A page test's never
// is, so these run the built page on a clock of their own.
import assert from 'node:assert/strict'
import { test } from 'node:test'
import { record } from './support/browser.mjs'

// Listens from the midnight that begins day 13, and returns the time that's then shown.
async function timeAfter(pace, count, gapMs) {
  let shown
  await record(null, 1, async tab => {
    await tab.click('Listen')
    await tab.waitUntil(0.04)
    await tab.click('Pause')
    for (const label of ['Skip to midnight', pace, 'Listen']) await tab.click(label)
    await tab.wakeTimers(count, gapMs)
    shown = await tab.timeShown()
  })

  return shown
}

// That's 32.4 s, and 24 minutes pass in each.
test('a day takes a minute, though each timer is half a millisecond late', async () => {
  assert.equal(await timeAfter('1 day a minute', 800, 40.5), 'Day 13 12:57')
})

// A hidden tab's timers may be a second apart. A gap of over two is taken for the computer's sleep.
for (const [label, daysAMinute] of [['1 day', 1], ['6 days', 6], ['30 days', 30]]) {
  test(`at ${label} a minute, the watch keeps to real time, however that's cut up`, async () => {
    for (const gapMs of [40.875, 1000.75, 60_000]) {
      const minutes = Math.floor(13 * Math.min(gapMs, 2000) * daysAMinute * 1440 / 60_000)
      const [, day, hour, minute] = (await timeAfter(`${label} a minute`, 13, gapMs)).split(/\D+/)
      assert.equal((day - 13) * 1440 + hour * 60 + Number(minute), minutes, `gaps of ${gapMs} ms`)
    }
  })
}
