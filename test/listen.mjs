#!/usr/bin/env node
// Plays the built page with its real audio thread, which the page tests leave out. It counts the
// pulses in the sound, and checks them against the key's rate and the page's tally.
import assert from "node:assert/strict"
import { tally, waitUntil, withPage } from "./support/page.mjs"

// This reports the time of each pulse, as the wave swings from below zero to well above it.
const ear = `registerProcessor("ear", class extends AudioWorkletProcessor {
  isLow = true
  heard = 0
  process([[samples = []]]) {
    samples.forEach((sample, i) => {
      if (sample < -0.01) this.isLow = true
      if (sample > 0.05 && this.isLow) {
        this.isLow = false
        this.port.postMessage((this.heard + i) / sampleRate)
      }
    })
    this.heard += samples.length
    return true
  }
})`

// This runs before the page does, and connects the ear to the instrument as soon as that's made.
const eavesdrop = `
  window.pulses = []
  const addModule = AudioWorklet.prototype.addModule
  AudioWorklet.prototype.addModule = async function (...given) {
    await addModule.call(this, "/ear.js")
    return addModule.apply(this, given)
  }
  const RealNode = AudioWorkletNode
  window.AudioWorkletNode = class extends RealNode {
    constructor(context, ...rest) {
      super(context, ...rest)
      const ear = new RealNode(context, "ear", { numberOfOutputs: 0 })
      ear.port.onmessage = event => pulses.push(event.data)
      this.connect(ear)
    }
  }`

async function checkNote(tab, key, expectedHertz, letGo) {
  await tab.evaluate("pulses = []")
  for (let octave = 0; octave < 7; octave++) await tab.key("keyDown", "PageUp")
  await tab.key("keyDown", key)
  await waitUntil(tab, "pulses.length > 800")
  await letGo()
  await waitUntil(tab, `${tally}[1] === 0 && ${tally}[2] > 0`)

  const pulses = await tab.evaluate("pulses")
  const hertz = (pulses.length - 1) / (pulses.at(-1) - pulses[0])
  assert.equal(hertz.toFixed(1), expectedHertz)
  assert.deepEqual(await tab.evaluate(tally), [1_000_000 - pulses.length, 0, pulses.length])
  console.log(`${pulses.length} footfalls were heard at ${expectedHertz} Hz, and as many arrived.`)
}

async function click(tab, label) {
  const button = `[...document.querySelectorAll("button")].find(it => it.textContent == "${label}")`
  await waitUntil(tab, `${button} !== undefined`)
  await tab.evaluate(`${button}.click()`)
}

await withPage({ preamble: eavesdrop, extraFiles: { "/ear.js": ear } }, async tab => {
  await checkNote(tab, "KeyG", "384.0", () => tab.key("keyUp", "KeyG"))

  // The second note is on a new pilgrimage, and ends when the window loses the focus.
  await click(tab, "Begin again")
  await click(tab, "Call them back")
  await waitUntil(tab, `${tally}[2] === 0`)
  await checkNote(tab, "KeyD", "320.0", () => tab.evaluate(`dispatchEvent(new Event("blur"))`))
})
