#!/usr/bin/env node
// Tries what no page test can send: a French keyboard's keys, a Mac's Command key, and a window that
// loses the focus but stays in view.
import assert from "node:assert/strict"
import { click, readout, tally, tap, waitForLooper, waitUntil, withPage } from "./support/page.mjs"

const lit = `[...document.querySelectorAll(".key[aria-pressed=true] .letter")]
  .map(letter => letter.textContent).join("")`

// Two frames are enough for the page to show whatever a key has done.
async function expectLit(tab, letters) {
  await tab.evaluate("new Promise(done => requestAnimationFrame(() => requestAnimationFrame(done)))")
  assert.equal(await tab.evaluate(lit), letters)
}

async function propG(tab) {
  for (const type of ["keyDown", "keyUp"]) await tab.key(type, " ")
  await tap(tab, "KeyG")
}

await withPage({}, async tab => {
  const send = (type, code, key, modifiers = 0) =>
    tab.send("Input.dispatchKeyEvent", { type, code, key, modifiers })

  await click(tab, "Begin")
  for (const [code, key, letters] of [["KeyA", "q", "A"], ["KeyQ", "a", ""]]) {
    await send("keyDown", code, key)
    await expectLit(tab, letters)
    await send("keyUp", code, key)
    await expectLit(tab, "")
  }
  console.log("On a French keyboard, the gates went by where the keys are.")

  // A Mac doesn't report that A was let go.
  const command = 4
  await send("keyDown", "KeyA", "a")
  await send("keyDown", "MetaLeft", "Meta", command)
  await expectLit(tab, "A")
  await send("keyUp", "MetaLeft", "Meta")
  await expectLit(tab, "")

  await propG(tab)
  await send("keyDown", "MetaLeft", "Meta", command)
  await send("keyUp", "MetaLeft", "Meta")
  await expectLit(tab, "G")
  console.log("Command shut a held gate as it came up, and left a propped one open.")
})

await withPage({}, async tab => {
  // The loop has only A, so a key that's lit for it shows that it goes on.
  async function loseTheFocus(stillOpen) {
    await tab.evaluate(`dispatchEvent(new Event("blur"))`)
    await expectLit(tab, stillOpen)
    const [waiting] = await tab.evaluate(tally)
    await waitUntil(tab, `${tally}[0] < ${waiting - 2} && document.querySelector(".is-looped") !== null`)
    await expectLit(tab, stillOpen)
    assert.equal((await tab.evaluate(readout))[0], "Looping")
  }

  await click(tab, "Begin")
  await tap(tab, "KeyR")
  await tab.key("keyDown", "KeyA")
  await waitUntil(tab, `${tally}[0] <= 999_997`)
  await tap(tab, "KeyR")
  await tab.key("keyUp", "KeyA")
  await waitForLooper(tab, "Looping")

  await tab.key("keyDown", "KeyD")
  await expectLit(tab, "D")
  await loseTheFocus("")
  await propG(tab)
  await loseTheFocus("G")
  console.log("Losing the focus shut a held gate, and left a propped one and the loop.")
})
