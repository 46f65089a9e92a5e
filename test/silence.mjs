#!/usr/bin/env node
// Takes the sound away from the built page, which then has to say so.
import { waitUntil, withPage } from "./support/page.mjs"

const preamble = `
  window.AudioContext = class extends AudioContext {
    constructor(...given) { super(...given); this.suspend() }
    resume() { return new Promise(() => {}) }
  }`

await withPage({ preamble }, async tab => {
  await tab.key("keyDown", "KeyA")
  await waitUntil(tab, `document.querySelector(".silent") !== null`)
})
