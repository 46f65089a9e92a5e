// Listens to all that the built page sends to the speakers, sample by sample.
import assert from "node:assert/strict"
import { waitUntil, withPage } from "./page.mjs"

// This runs on the audio thread. Pulses and knocks are counted in what reaches the speakers, once
// the echo has been taken out of it.
function registerEar() {
  const echoLevel = 0.55

  registerProcessor("ear", class extends AudioWorkletProcessor {
    isLow = true
    heard = { seconds: 0, quietFor: 1, pulses: [], knocks: [], peak: 0, echoPeak: 0, stray: 0 }

    constructor() {
      super()
      this.port.onmessage = () => this.port.postMessage(this.heard)
    }

    process(inputs) {
      for (let i = 0; i < 128; i++) {
        this.count((this.hear(inputs, 0, i) + this.hear(inputs, 1, i)) / 2)
      }
      return true
    }

    hear(inputs, side, i) {
      const { heard } = this
      const [played, intoEcho, echo, speakers] = inputs.map(input => input[side]?.[i] ?? 0)
      const direct = speakers - echoLevel * echo

      // The limiter may take off what's over 0.9, so the peak is also measured without it.
      const unlimited = Math.abs(played + echoLevel * echo)
      const stray = Math.abs(direct - played) - Math.max(unlimited - 0.9, 0)
      heard.stray = Math.max(heard.stray, stray, Math.abs(intoEcho - played))
      heard.peak = Math.max(heard.peak, Math.abs(speakers), unlimited)
      heard.echoPeak = Math.max(heard.echoPeak, Math.abs(echoLevel * echo))
      return direct
    }

    // In a note, each footfall is a pulse, which swings from below zero to well above it. At a
    // walking pace it's a knock, which comes after a twentieth of a second of quiet.
    count(sample) {
      const { heard } = this
      if (sample < -0.01) this.isLow = true
      if (sample > 0.05 && this.isLow) {
        this.isLow = false
        heard.pulses.push(heard.seconds)
      }
      if (Math.abs(sample) > 0.01) {
        if (heard.quietFor > 0.05) heard.knocks.push(heard.seconds)
        heard.quietFor = 0
      }
      heard.seconds += 1 / sampleRate
      heard.quietFor += 1 / sampleRate
    }
  })
}

// This runs before the page does. It gives the ear four inputs: what the instrument plays, what
// goes into the echo, what comes out of it, and what reaches the speakers.
function eavesdrop() {
  const { connect } = AudioNode.prototype
  const { addModule } = AudioWorklet.prototype
  const RealNode = AudioWorkletNode
  let intoEcho, echo, speakers, ear
  window.contexts = 0
  window.otherSources = []

  window.AudioContext = class extends AudioContext {
    constructor(...given) {
      super(...given)
      contexts++
      intoEcho = new GainNode(this)
      echo = new GainNode(this)
      speakers = new GainNode(this)
      speakers.connect(super.destination)
    }

    get destination() { return speakers }
  }

  AudioNode.prototype.connect = function (to, ...rest) {
    if (this.numberOfInputs === 0) otherSources.push(this.constructor.name)
    if (to instanceof ConvolverNode) {
      connect.call(this, intoEcho)
      connect.call(to, echo)
    }
    return connect.call(this, to, ...rest)
  }

  AudioWorklet.prototype.addModule = async function (...given) {
    await addModule.call(this, "/ear.js")
    return addModule.apply(this, given)
  }

  // Only the newest instrument is expected to play, so an old one that goes on is a stray sound.
  let instrument
  window.AudioWorkletNode = class extends RealNode {
    constructor(context, ...rest) {
      super(context, ...rest)
      ear ??= new RealNode(context, "ear", { numberOfInputs: 4, numberOfOutputs: 0 })
      try { instrument?.disconnect(ear) } catch {} // The page may have disconnected it already.
      instrument = this
      for (const [i, node] of [this, intoEcho, echo, speakers].entries()) node.connect(ear, 0, i)
    }
  }

  window.heard = () => ear && new Promise(resolve => {
    ear.port.onmessage = event => resolve(event.data)
    ear.port.postMessage("report")
  })
}

export const heard = tab => tab.evaluate("heard()")

// The condition is an expression about `it`, which is what has been heard so far.
export const listenUntil = (tab, condition) => waitUntil(tab, `heard()?.then(it => ${condition})`)

// Waits for a whole stretch of quiet from now on. It goes by the audio thread's own clock.
export async function hearQuiet(tab, seconds) {
  const end = (await heard(tab)).seconds + seconds
  await listenUntil(tab, `it.seconds > ${end} && it.quietFor > ${seconds}`)
}

// Since the page was loaded, the speakers have had the instrument and its echo, and nothing else.
export async function checkSpeakers(tab) {
  const { stray, peak, echoPeak } = await heard(tab)
  assert.deepEqual(await tab.evaluate("[contexts, otherSources]"), [1, []])
  assert(stray < 1e-6, `The speakers differed from the footfalls and their echo by ${stray}.`)
  assert(0.1 < peak && peak < 1, `The sound was too faint or clipped, with a peak of ${peak}.`)
  assert(0 < echoPeak && echoPeak < peak, `The echo's peak was ${echoPeak}, in ${peak}.`)
}

export async function withEar(play) {
  const extraFiles = { "/ear.js": `(${registerEar})()` }
  await withPage({ preamble: `(${eavesdrop})()`, extraFiles }, async tab => {
    await play(tab)
    await checkSpeakers(tab)
  })
}
