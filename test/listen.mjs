#!/usr/bin/env node
// Plays the built page with its real audio thread, which the page tests leave out. It counts the
// pulses that reach the speakers, and checks them against each key's rate and the page's tally.
import assert from "node:assert/strict"
import { heard, hearQuiet, listenUntil, withEar } from "./support/ear.mjs"
import { click, moveOctaves, tally, waitForTally, waitUntil } from "./support/page.mjs"

// Returns how many footfalls were heard.
async function checkNote(tab, key, expectedHertz, letGo = () => tab.key("keyUp", key)) {
  const earlier = (await heard(tab)).pulses.length
  const [waiting] = await tab.evaluate(tally)
  await tab.key("keyDown", key)
  await listenUntil(tab, `it.pulses.length > ${earlier + 800}`)
  await letGo()
  await hearQuiet(tab, 0.2)

  const pulses = (await heard(tab)).pulses.slice(earlier)
  const hertz = (pulses.length - 1) / (pulses.at(-1) - pulses[0])
  assert.equal(hertz.toFixed(1), expectedHertz)
  await waitUntil(tab, `${tally}[0] === ${waiting - pulses.length}`)
  console.log(`${pulses.length} footfalls were heard at ${expectedHertz} Hz, and as many left.`)
  return pulses.length
}

await withEar(async tab => {
  await click(tab, "Begin")
  await listenUntil(tab, "it.seconds > 0.5")
  assert.equal((await heard(tab)).peak, 0, "There was a sound before the first footfall.")

  const scale = { A: 256, S: 288, D: 320, F: 341.3, G: 384, H: 426.7, J: 480, K: 512 }
  let footfalls = 0
  await moveOctaves(tab, 7)
  for (const [letter, hertz] of Object.entries(scale)) {
    footfalls += await checkNote(tab, `Key${letter}`, hertz.toFixed(1))
  }
  await waitForTally(tab, [1_000_000 - footfalls, 0, footfalls])

  // The next note is on a new pilgrimage, and ends when the window loses the focus.
  await click(tab, "Begin again")
  await click(tab, "Call them back")
  await waitForTally(tab, [1_000_000, 0, 0])
  await moveOctaves(tab, 7)
  const blur = () => tab.evaluate(`dispatchEvent(new Event("blur"))`)
  footfalls = await checkNote(tab, "KeyD", "320.0", blur)
  await waitForTally(tab, [1_000_000 - footfalls, 0, footfalls])
})
