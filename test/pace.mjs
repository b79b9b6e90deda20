#!/usr/bin/env node
// A real timer is a little late, and seldom by a whole number of milliseconds. A page test's never
// is, so these run the built page on a clock of their own.
import assert from 'node:assert/strict'
import { test } from 'node:test'
import { record } from './support/browser.mjs'

// Listens from the midnight that begins day 13, and returns the time that's then shown.
async function timeAfter(pace, count, gapMs) {
  let shown
  await record(null, 1, async tab => {
    await tab.click('Listen')
    await tab.waitUntil(0.04)
    await tab.click('Pause')
    for (const label of ['Skip to midnight', pace, 'Listen']) await tab.click(label)
    await tab.wakeTimers(count, gapMs)
    shown = await tab.timeShown()
  })

  return shown
}

// That's 32.4 s, and 24 minutes pass in each.
test('a day takes a minute, though each timer is half a millisecond late', async () => {
  assert.equal(await timeAfter('1 day a minute', 800, 40.5), 'Day 13 12:57')
})
