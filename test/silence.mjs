#!/usr/bin/env node
// Takes the sound away from the built page in each way that a browser can. Whenever an open gate
// can't be heard, the page has to say why.
import assert from "node:assert/strict"
import { tally, waitUntil, withPage } from "./support/page.mjs"

const notice = `(document.querySelector(".silent")?.textContent ?? "")`
const waitForNotice = (tab, text) => waitUntil(tab, `${notice} === ${JSON.stringify(text)}`)

// With any of these there will never be sound.
const faults = {
  "has no audio": `delete window.AudioContext`,
  "refuses the sample rate": `
    window.AudioContext = class extends AudioContext { constructor() { super({ sampleRate: 1 }) } }`,
  "has no https": `delete BaseAudioContext.prototype.audioWorklet; delete window.AudioWorklet`,
  "can't load the instrument": `
    const { addModule } = AudioWorklet.prototype
    AudioWorklet.prototype.addModule = function () { return addModule.call(this, "/gone.js") }`,
}

for (const [fault, preamble] of Object.entries(faults)) {
  await withPage({ preamble }, async tab => {
    await tab.key("keyDown", "KeyA")
    await waitForNotice(tab, "This browser can't make sound here, so they cross in silence.")
    await waitUntil(tab, `${tally}[1] > 1`)
    console.log(`They crossed in silence, in a browser that ${fault}.`)
  })
}

// This browser runs the sound only while `isAllowed` is true, as one might during a phone call.
const preamble = `
  window.AudioContext = class extends AudioContext {
    constructor(...given) { super(...given); window.context = this; this.suspend() }
    resume() { return window.isAllowed ? super.resume() : new Promise(() => {}) }
  }`

await withPage({ preamble }, async tab => {
  for (const when of ["from the start", "during a note"]) {
    await tab.key("keyDown", "KeyA")
    await tab.evaluate("isAllowed = false; context.suspend()")
    await waitForNotice(tab, "The browser has paused the sound, so they wait. Open a gate to go on.")

    const [waiting] = await tab.evaluate(tally)
    if (when === "from the start") assert.equal(waiting, 1_000_000)
    await tab.evaluate("isAllowed = true")
    await tab.key("keyDown", "KeyG")
    await waitForNotice(tab, "")
    await waitUntil(tab, `${tally}[0] < ${waiting}`)
    console.log(`They waited while the sound was paused ${when}, and then went on.`)
  }
})
