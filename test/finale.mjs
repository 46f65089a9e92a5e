#!/usr/bin/env node
// Plays the end on the real audio thread, where the last footfall has to take a press of its own.
import assert from "node:assert/strict"
import { heard, hearQuiet, listenUntil, withEar } from "./support/ear.mjs"
import { moveOctaves, tally, tap, waitForTally, waitUntil } from "./support/page.mjs"

const crowd = 1500

await withEar(async tab => {
  await tab.evaluate(`sessionStorage.setItem("departed", ${999_999 - crowd})`)
  await tab.reload()
  await waitForTally(tab, [crowd + 1, 0, 999_999 - crowd])
  await moveOctaves(tab, 7)
  await tab.key("keyDown", "KeyK")

  // The page is busy from the start of the note until well after the crowd has landed, so it has no
  // chance to shut the gate.
  await waitUntil(tab, `${tally}[0] <= ${crowd}`)
  await tab.evaluate("for (const end = Date.now() + 5000; Date.now() < end; );")
  await hearQuiet(tab, 1)
  await waitForTally(tab, [1, 0, 999_999])
  assert.equal((await heard(tab)).pulses.length, crowd)

  const { knocks } = await heard(tab)
  await tab.key("keyUp", "KeyK")
  await tap(tab, "KeyK")
  await listenUntil(tab, `it.knocks > ${knocks}`)
  await waitForTally(tab, [0, 1, 999_999])

  // There's nobody left for this gate to let through.
  await tab.key("keyDown", "KeyA")
  await waitForTally(tab, [0, 0, 1_000_000])
  assert.equal((await heard(tab)).knocks, knocks + 1)
  console.log("The last pilgrim waited for a press, made one knock, and crossed in silence.")
})
