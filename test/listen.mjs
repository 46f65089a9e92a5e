#!/usr/bin/env node
// Plays the built page with its real audio thread, which the page tests leave out. It counts the
// pulses in the sound, and checks them against the key's rate and the page's tally.
import assert from "node:assert/strict"
import { readFile } from "node:fs/promises"
import { createServer } from "node:http"
import { extname, join } from "node:path"
import { setTimeout as sleep } from "node:timers/promises"
import { openTab } from "./support/chromium.mjs"

// This reports the time of each pulse, as the wave swings from below zero to well above it.
const ear = `registerProcessor("ear", class extends AudioWorkletProcessor {
  isLow = true
  process([[samples = []]]) {
    samples.forEach((sample, i) => {
      if (sample < -0.01) this.isLow = true
      if (sample > 0.05 && this.isLow) {
        this.isLow = false
        this.port.postMessage((currentFrame + i) / sampleRate)
      }
    })
    return true
  }
})`

// This runs before the page does, and connects the ear to the instrument as soon as that's made.
const eavesdrop = `
  window.pulses = []
  const addModule = AudioWorklet.prototype.addModule
  AudioWorklet.prototype.addModule = async function (...given) {
    await addModule.call(this, "/ear.js")
    return addModule.apply(this, given)
  }
  const RealNode = AudioWorkletNode
  window.AudioWorkletNode = class extends RealNode {
    constructor(context, ...rest) {
      super(context, ...rest)
      const ear = new RealNode(context, "ear", { numberOfOutputs: 0 })
      ear.port.onmessage = event => pulses.push(event.data)
      this.connect(ear)
    }
  }`

const types = { ".html": "text/html", ".js": "text/javascript", ".svg": "image/svg+xml" }
const server = createServer(async (request, response) => {
  const path = request.url === "/" ? "/index.html" : request.url
  const file = join(process.env.SITE, path)
  const body = path === "/ear.js" ? ear : await readFile(file).catch(() => null)
  response.writeHead(body ? 200 : 404, { "content-type": types[extname(path)] ?? "" }).end(body)
}).listen(0, "127.0.0.1")

const tab = await openTab()
const tally = `[...document.querySelectorAll(".tally dd")]
  .map(figure => Number(figure.textContent.replaceAll(",", "")))`

async function waitUntil(condition) {
  for (let tries = 0; !(await tab.evaluate(condition)); tries++) {
    assert(tries < 600, `This never became true: ${condition}`)
    await sleep(50)
  }
}

try {
  await tab.send("Page.addScriptToEvaluateOnNewDocument", { source: eavesdrop })
  await tab.send("Page.navigate", { url: `http://127.0.0.1:${server.address().port}/` })
  await waitUntil(`${tally}.length === 3`)
  for (let octave = 0; octave < 7; octave++) await tab.key("keyDown", "PageUp")
  await tab.key("keyDown", "g", "KeyG")
  await waitUntil("pulses.length > 800")
  await tab.key("keyUp", "g", "KeyG")
  await waitUntil(`${tally}[1] === 0 && ${tally}[2] > 0`)

  const pulses = await tab.evaluate("pulses")
  const hertz = (pulses.length - 1) / (pulses.at(-1) - pulses[0])
  assert.equal(hertz.toFixed(1), "384.0")
  assert.deepEqual(await tab.evaluate(tally), [1_000_000 - pulses.length, 0, pulses.length])
  console.log(`${pulses.length} footfalls were heard at 384 Hz, and as many pilgrims arrived.`)
} finally {
  await tab.close()
  server.close()
}
