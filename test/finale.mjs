#!/usr/bin/env node
// Plays the end on the real audio thread, where the last footfall has to take a press of its own.
import assert from "node:assert/strict"
import { heard, hearQuiet, listenUntil, withEar } from "./support/ear.mjs"
import {
  click, clickAt, keepBusy, moveOctaves, readout, tally, tap, waitForLooper, waitForTally, waitUntil,
} from "./support/page.mjs"

const crowd = 1500

await withEar(async tab => {
  await tab.evaluate(`sessionStorage.setItem("departed", ${999_999 - crowd})`)
  await tab.reload()
  await waitForTally(tab, [crowd + 1, 0, 999_999 - crowd])
  await moveOctaves(tab, 7)
  await tab.key("keyDown", "KeyK")

  // The page is busy from the start of the note until well after the crowd has landed, so it has no
  // chance to shut the gate.
  await waitUntil(tab, `${tally}[0] <= ${crowd}`)
  await keepBusy(tab, 5)
  await hearQuiet(tab, 1)
  await waitForTally(tab, [1, 0, 999_999])
  assert.equal((await heard(tab)).pulses.length, crowd)

  const knocks = (await heard(tab)).knocks.length
  await tab.key("keyUp", "KeyK")
  await tap(tab, "KeyK")
  await listenUntil(tab, `it.knocks.length > ${knocks}`)
  await waitForTally(tab, [0, 1, 999_999])

  // There's nobody left for this gate to let through.
  await tab.key("keyDown", "KeyA")
  await waitForTally(tab, [0, 0, 1_000_000])
  assert.equal((await heard(tab)).knocks.length, knocks + 1)
  console.log("The last pilgrim waited for a press, made one knock, and crossed in silence.")
})

await withEar(async tab => {
  await tab.evaluate(`sessionStorage.setItem("departed", 997000)`)
  await tab.reload()
  await click(tab, "Go on")
  await moveOctaves(tab, 6)
  await tap(tab, "KeyR")
  for (const letter of "ADG") await tab.key("keyDown", `Key${letter}`)
  await waitUntil(tab, `${tally}[0] < 2400`)

  // This leaves the focus on a button that's about to be disabled.
  await clickAt(tab, "button.record")
  for (const letter of "ADG") await tab.key("keyUp", `Key${letter}`)
  await waitForLooper(tab, "Looping")
  await keepBusy(tab, 10)
  await waitForTally(tab, [1, 0, 999_999])

  const knocks = (await heard(tab)).knocks.length
  for (const key of ["KeyP", "KeyR"]) await tab.key("keyDown", key)
  await hearQuiet(tab, 1)
  assert.deepEqual(await tab.evaluate(`[${tally}[0], ${readout}[0]]`), [1, "Stopped"])

  for (const type of ["keyDown", "keyUp"]) await tab.key(type, "KeyF")
  await waitForTally(tab, [0, 1, 999_999])
  await hearQuiet(tab, 0.2)
  assert.equal((await heard(tab)).knocks.length, knocks + 1)
  console.log("The loop ran out of pilgrims while the page was busy, and left the last to a tap.")
})
