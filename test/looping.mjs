#!/usr/bin/env node
// Records a walk on the real audio thread, and times each knock of ten rounds at the speakers. The
// page is too busy to draw for five seconds of them.
import assert from "node:assert/strict"
import { heard, hearQuiet, listenUntil, withEar } from "./support/ear.mjs"
import {
  click, keepBusy, moveOctaves, readout, sendKeys, tally, tap, waitForLooper, waitForTally,
  waitUntil,
} from "./support/page.mjs"

// A and G together, in seconds. The first knock of each second is both of theirs.
const beat = knock => Math.floor(knock / 4) + [0, 1 / 3, 1 / 2, 2 / 3][knock % 4]
const footfallsIn = knocks => knocks + Math.ceil(knocks / 4)

// A softer tread is noticed a sample or two later. A tick is 128 samples.
function assertTime(seconds, expected) {
  assert(Math.abs(seconds - expected) < 8 / 48_000, `A knock at ${seconds} was due at ${expected}.`)
}

// Listens to whole rounds that begin with this knock, and returns when each of them started.
async function checkRounds(tab, first, rounds, perRound) {
  await listenUntil(tab, `it.knocks.length >= ${first + rounds * perRound}`)
  const knocks = (await heard(tab)).knocks.slice(first, first + rounds * perRound)
  const starts = knocks.filter((_, i) => i % perRound === 0)
  for (const [i, time] of knocks.entries()) {
    assertTime(time - starts[Math.floor(i / perRound)], beat(i % perRound))
  }
  return starts
}

await withEar(async tab => {
  await click(tab, "Begin")
  await tap(tab, "KeyR")
  await waitForLooper(tab, "Waiting for a gate")
  await listenUntil(tab, "it.seconds > 0.5")
  assert.deepEqual(await tab.evaluate(tally), [1_000_000, 0, 0])

  // A slow machine may let go late, so the phrase is taken to be what was heard.
  await sendKeys(tab, ["keydown"], ["KeyA", "KeyG"])
  await listenUntil(tab, "it.knocks.length >= 4")
  await sendKeys(tab, ["keyup"], ["KeyA", "KeyG"])
  await hearQuiet(tab, 0.8)
  const recorded = (await heard(tab)).knocks
  const perRound = recorded.length
  await tap(tab, "KeyR")
  await waitForLooper(tab, "Looping")
  await moveOctaves(tab, 7)
  await keepBusy(tab, 5)

  const starts = await checkRounds(tab, perRound, 10, perRound)
  const length = await tab.evaluate(`document.querySelector("progress").max / 375`)
  for (const [round, start] of starts.entries()) assertTime(start, recorded[0] + (round + 1) * length)
  const phrase = [`${length.toFixed(1)} seconds`, `${footfallsIn(perRound)} pilgrims`]
  assert.deepEqual(await tab.evaluate(readout), ["Looping", ...phrase])
  console.log(`Ten rounds of ${length.toFixed(3)} seconds kept their times.`)

  await tab.key("keyDown", "Escape")
  await hearQuiet(tab, length)
  const all = (await heard(tab)).knocks.length
  const spent = Math.floor(all / perRound) * footfallsIn(perRound) + footfallsIn(all % perRound)
  await waitUntil(tab, `${tally}[0] === ${1_000_000 - spent}`)

  // The new audio thread has to be given the phrase.
  await click(tab, "Begin again")
  await click(tab, "Call them back")
  await waitForTally(tab, [1_000_000, 0, 0])
  await click(tab, "Begin")
  await tap(tab, "KeyP")
  const [first, second] = await checkRounds(tab, all, 2, perRound)
  assertTime(second, first + length)
  assert.deepEqual(await tab.evaluate(readout), ["Looping", ...phrase])
  console.log("The tally matched the knocks, and the phrase outlasted Begin again.")

  await tab.setWindowState("minimized")
  await waitUntil(tab, "document.hidden")
  await hearQuiet(tab, length)
  console.log("Hiding the tab stopped the loop.")
})
