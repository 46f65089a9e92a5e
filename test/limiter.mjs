#!/usr/bin/env node
// No search finds the loudest thing that can be played. So this puts sound of every loudness where
// the instrument's goes, in the built page, and checks each sample that reaches the speakers.
import assert from "node:assert/strict"
import { click, waitUntil, withPage } from "./support/page.mjs"

// This runs before the page does, and gives it a context that renders without keeping real time.
function renderOffline() {
  const [sampleRate, stretch] = [48_000, 24_000]
  const levels = [0, 0.001, 0.3, 0.7, 0.9, 1, 1.5, 3, 1000, 0, 0, 0, 0, 0, 0.5, 0, 0, 0, 0, 0, 0]
  const length = levels.length * stretch
  const { connect } = AudioNode.prototype
  let echoBuffer

  window.AudioContext = class extends OfflineAudioContext {
    constructor() { super(2, length, sampleRate) }
  }

  AudioNode.prototype.connect = function (to, ...rest) {
    if (this instanceof AudioWorkletNode) window.valley = to
    if (to instanceof ConvolverNode) echoBuffer = to.buffer
    return connect.call(this, to, ...rest)
  }

  // The left has noise, and the right has a tone that sweeps up through the instrument's range.
  const sound = new AudioBuffer({ length, numberOfChannels: 2, sampleRate })
  const [left, right] = [sound.getChannelData(0), sound.getChannelData(1)]
  for (let i = 0, seed = 1; i < length; i++) {
    const level = levels[Math.floor(i / stretch)]
    seed = seed * 48_271 % 2_147_483_647
    left[i] = level * (seed / 2 ** 30 - 1)
    right[i] = level * Math.sin((i % stretch) ** 2 / 200_000)
  }

  async function render(into) {
    const source = new AudioBufferSourceNode(into.context, { buffer: sound })
    source.connect(into)
    source.start()
    const heard = await into.context.startRendering()
    return [...heard.getChannelData(0), ...heard.getChannelData(1)]
  }

  // The sound and its echo, with nothing in their way.
  function plainValley() {
    const context = new AudioContext(), plain = new GainNode(context)
    plain.connect(context.destination)
    plain.connect(new ConvolverNode(context, { buffer: echoBuffer }))
      .connect(new GainNode(context, { gain: 0.55 }))
      .connect(context.destination)
    return plain
  }

  // For each loudness of the plain samples, how many there were and the worst that became of one.
  window.compare = async () => {
    const [heard, plain] = [await render(valley), await render(plainValley())]
    const found = { silent: [0, 0], ordinary: [0, 0], loud: [0, 0], peak: 0 }
    for (const [i, sample] of plain.entries()) {
      const size = Math.abs(sample), along = heard[i] * Math.sign(sample)
      const kind = size === 0 ? "silent" : size <= 0.9 ? "ordinary" : "loud"
      const stray = kind === "loud" ? Math.max(0.9 - along, along - size) : Math.abs(heard[i] - sample)
      found[kind] = [found[kind][0] + 1, Math.max(found[kind][1], stray)]
      found.peak = Math.max(found.peak, Math.abs(heard[i]))
    }
    return found
  }
}

await withPage({ preamble: `(${renderOffline})()` }, async tab => {
  await click(tab, "Begin")
  await waitUntil(tab, "window.valley !== undefined")
  const { silent, ordinary, loud, peak } = await tab.evaluate("compare()")
  for (const [count] of [silent, ordinary, loud]) assert(count > 40_000, "Too few were tried.")
  assert(0.9 < peak && peak < 1, `A sample reached ${peak}.`)
  assert.equal(silent[1], 0, "Silence wasn't exact.")
  assert(ordinary[1] < 1e-4, `A sample under 0.9 was changed by ${ordinary[1]}.`)
  assert(loud[1] < 1e-4, `A loud sample was made louder, or cut below 0.9, by ${loud[1]}.`)
  console.log(`The peak was ${peak.toFixed(3)}, and no sample under 0.9 moved by over ${ordinary[1]}.`)
})
