#!/usr/bin/env node
// Keeps the count with the pilgrims on the real audio thread, and plays with storage refused.
import { click, moveOctaves, tally, tap, waitForTally, waitUntil, withPage } from "./support/page.mjs"

// A new tab is one that has no count of its own.
async function openAsNew(tab) {
  await tab.evaluate("sessionStorage.clear()")
  await tab.reload()
}

async function beginAgain(tab) {
  await click(tab, "Begin again")
  await click(tab, "Call them back")
  await waitForTally(tab, [1_000_000, 0, 0])
}

await withPage({}, async tab => {
  await moveOctaves(tab, 7)
  await tab.key("keyDown", "KeyG")
  await waitUntil(tab, `${tally}[0] < 999_500`)
  await tab.key("keyUp", "KeyG")
  await waitUntil(tab, `${tally}[1] === 0`)
  const counts = await tab.evaluate(tally)
  await openAsNew(tab)
  await waitForTally(tab, counts)
  console.log("A new tab went on from the device's count.")

  await tap(tab, "KeyA")
  await waitUntil(tab, `${tally}[1] > 0`)
  await beginAgain(tab)
  await openAsNew(tab)
  await waitForTally(tab, [1_000_000, 0, 0])
  console.log("Beginning again put it back to none.")
})

const preamble = `
  for (const name of ["localStorage", "sessionStorage"]) {
    Object.defineProperty(window, name, { get() { throw new DOMException("", "SecurityError") } })
  }`

await withPage({ preamble }, async tab => {
  await waitForTally(tab, [1_000_000, 0, 0])
  await tab.key("keyDown", "KeyA")
  await waitUntil(tab, `${tally}[1] > 2`)
  await beginAgain(tab)
  console.log("The page played in a browser that refuses storage.")
})
