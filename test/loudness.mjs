#!/usr/bin/env node
// Holds the loudest chord at its loudest pace, and then loops it under another that slides. No sample at
// the speakers may reach 1.
import assert from "node:assert/strict"
import { heard, listenUntil, withEar } from "./support/ear.mjs"
import { boxOf, click, tap, waitForLooper } from "./support/page.mjs"

// This is 36.62 a second, where the echo adds most. At 36.55 it adds almost nothing to the peak.
const heightOnGauge = 62.7 / 108
const loudestRates = ["36.6", "41.2", "45.8", "48.8", "54.9", "61.0", "68.7", "73.2"]

await withEar(async tab => {
  await click(tab, "Begin")
  const gauge = await boxOf(tab, "#gauge")
  const press = { x: gauge.right - 5, y: gauge.bottom - heightOnGauge * gauge.height, button: "left" }
  for (const type of ["mousePressed", "mouseReleased"]) {
    await tab.send("Input.dispatchMouseEvent", { type, ...press })
  }
  await listenUntil(tab, "it.seconds > 0.5")
  assert.equal((await heard(tab)).peak, 0, "The gauge made a sound.")
  const rates = `[...document.querySelectorAll(".rate")].map(it => it.textContent)`
  assert.deepEqual(await tab.evaluate(rates), loudestRates)

  await tap(tab, "KeyR")
  for (const letter of "GHJK") await tab.key("keyDown", `Key${letter}`)
  await listenUntil(tab, `it.seconds > ${(await heard(tab)).seconds + 10}`)
  const { peak } = await heard(tab)
  assert(0.7 < peak && peak < 0.74, `The peak was ${peak}, and not about 0.72.`)
  console.log(`The loudest sample was ${peak.toFixed(2)}.`)

  await tap(tab, "KeyR")
  await waitForLooper(tab, "Looping")
  for (const letter of "GHJK") await tab.key("keyUp", `Key${letter}`)
  await tab.send("Input.dispatchMouseEvent", { ...press, type: "mousePressed", y: gauge.bottom })
  for (const letter of "ASDF") await tab.key("keyDown", `Key${letter}`)
  for (let semitone = 0; semitone <= 108; semitone++) {
    const y = gauge.bottom - semitone / 108 * gauge.height
    await tab.send("Input.dispatchMouseEvent", { ...press, type: "mouseMoved", y })
    await listenUntil(tab, `it.seconds > ${(await heard(tab)).seconds + 0.03}`)
  }
  assert.deepEqual(await tab.evaluate(rates), ["512", "576", "640", "682.7", ...loudestRates.slice(4)])
  const duet = (await heard(tab)).peak
  assert(duet < 1, `The sound clipped, with a peak of ${duet}.`)
  console.log(`With two paces it was ${duet.toFixed(2)}.`)
})
