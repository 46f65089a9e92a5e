#!/usr/bin/env node
// Lands and lifts several fingers at the very same moment, which no page test can do, and checks
// that a tap beside another finger may start the sound.
import { middleOf, tally, waitUntil, withPage } from "./support/page.mjs"

const lit = `[...document.querySelectorAll("[aria-pressed=true]")]
  .map(button => button.ariaLabel ?? button.firstChild.textContent).join()`

await withPage({ flags: ["--autoplay-policy=document-user-activation-required"] }, async tab => {
  const phone = { width: 390, height: 800, deviceScaleFactor: 1, mobile: true }
  await tab.send("Emulation.setDeviceMetricsOverride", phone)
  await tab.send("Emulation.setTouchEmulationEnabled", { enabled: true, maxTouchPoints: 10 })
  await tab.reload()
  await waitUntil(tab, `${tally}.length === 3`)

  // Each group of fingers lands together, and then they all lift together.
  async function touch(...groups) {
    const touchPoints = []
    for (const group of groups) {
      for (const selector of group) {
        touchPoints.push({ id: touchPoints.length, ...await middleOf(tab, selector) })
      }
      await tab.send("Input.dispatchTouchEvent", { type: "touchStart", touchPoints })
    }
    await tab.send("Input.dispatchTouchEvent", { type: "touchEnd", touchPoints: [] })
  }

  await touch([".tally"], [".primary"])
  await waitUntil(tab, `!document.querySelector(".key:disabled")`)
  await touch([".key:nth-child(1)", ".key:nth-child(5)", ".prop"])
  await waitUntil(tab, `${lit} === "Gate A,Gate G,Prop open" && ${tally}[1] > 4`)
  console.log("Three fingers that came and went together propped a chord.")

  // As Pace held goes, the other buttons move along.
  await touch(["#gauge"])
  await waitUntil(tab, `document.querySelector(".held-pace button") !== null`)
  await touch([".held-pace button"], [".prop + button"])
  await waitUntil(tab, `${lit}.endsWith("Listen") && !document.querySelector("dialog[open]")`)
  console.log("Two taps that ended together each worked their own button.")
})
