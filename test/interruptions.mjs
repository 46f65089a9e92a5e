#!/usr/bin/env node
// Taps a key, hides the tab and reloads it, with the pilgrims on the real audio thread. That thread
// keeps its own time, so it can miss a short press or play on unwatched, as no page test can show.
import assert from "node:assert/strict"
import { checkSpeakers, heard, hearQuiet, listenUntil, withEar } from "./support/ear.mjs"
import { moveOctaves, tally, tap, waitForTally, waitUntil } from "./support/page.mjs"

// Each of these returns how many footfalls it heard.
async function tapKeys(tab, letters) {
  // This is the slowest pace, so that even a slow frame shuts the gate before its second beat.
  await moveOctaves(tab, -1)
  for (const [i, letter] of [...letters].entries()) {
    await tap(tab, `Key${letter}`)
    await listenUntil(tab, `it.knocks.length > ${i}`)
    await hearQuiet(tab, 1.1)
    assert.equal((await heard(tab)).knocks.length, i + 1)
  }
  return letters.length
}

// The gate is propped open, or losing the focus would be enough to shut it.
async function hideDuringNote(tab) {
  const earlier = (await heard(tab)).pulses.length
  await moveOctaves(tab, 8)
  await tab.key("keyDown", " ")
  await tap(tab, "KeyG")
  await listenUntil(tab, `it.pulses.length > ${earlier + 400}`)

  await tab.setWindowState("minimized")
  await waitUntil(tab, "document.hidden")
  await hearQuiet(tab, 0.5)
  const whileHidden = (await heard(tab)).pulses.length

  await tab.setWindowState("normal")
  await waitUntil(tab, "!document.hidden")
  await hearQuiet(tab, 0.5)
  assert.equal((await heard(tab)).pulses.length, whileHidden)
  return whileHidden - earlier
}

await withEar(async tab => {
  // The first tap is over before the audio thread has even started.
  let footfalls = await tapKeys(tab, "ASS")
  await waitUntil(tab, `${tally}[0] === 999_997`)
  console.log("Each quick tap made one knock.")

  footfalls += await hideDuringNote(tab)
  await waitForTally(tab, [1_000_000 - footfalls, 0, footfalls])
  console.log("Hiding the tab ended the note.")

  // One more is still on a bridge when the page is reloaded.
  const knocks = (await heard(tab)).knocks.length
  await moveOctaves(tab, -8)
  await tab.key("keyDown", " ")
  await tap(tab, "KeyA")
  await listenUntil(tab, `it.knocks.length > ${knocks}`)
  await waitForTally(tab, [999_999 - footfalls, 1, footfalls])
  await checkSpeakers(tab)
  await tab.reload()
  await waitForTally(tab, [999_999 - footfalls, 0, footfalls + 1])

  // The new audio thread has to go on from that count too.
  await tapKeys(tab, "A")
  await waitForTally(tab, [999_998 - footfalls, 1, footfalls + 1])
  console.log("A reload kept the count.")
})
