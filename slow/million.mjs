#!/usr/bin/env node
// Plays the whole million across the built page in real time, which takes over three minutes.
// Run `stet build` first.
import assert from "node:assert/strict"
import { tally, waitUntil, withPage } from "../test/support/page.mjs"

await withPage({}, async tab => {
  await tab.evaluate(`
    window.totals = new Set()
    setInterval(() => totals.add(${tally}.reduce((sum, count) => sum + count)), 20)`)
  for (let octave = 0; octave < 8; octave++) await tab.key("keyDown", "PageUp")
  for (const letter of "ASDFGHJK") await tab.key("keyDown", `Key${letter}`)
  await waitUntil(tab, `${tally}[2] === 999_999`, 300)
  assert.deepEqual(await tab.evaluate(tally), [1, 0, 999_999])

  for (const type of ["keyUp", "keyDown", "keyUp"]) await tab.key(type, "KeyA")
  await waitUntil(tab, `${tally}[1] === 1`)
  await waitUntil(tab, `${tally}[2] === 1_000_000`)
  assert.deepEqual(await tab.evaluate("[...totals]"), [1_000_000])
  console.log("A million crossed, and the tally always added up.")
})
