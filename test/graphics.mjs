#!/usr/bin/env node
// Restarts the browser's graphics, as a driver's reset would, which wipes every canvas.
import assert from "node:assert/strict"
import { setTimeout as sleep } from "node:timers/promises"
import { click, moveOctaves, tally, waitUntil, withPage } from "./support/page.mjs"

// These have Chromium draw its canvases on a GPU, which is itself made in software.
const flags = [
  "--enable-gpu", "--use-gl=angle", "--use-angle=swiftshader", "--ignore-gpu-blocklist",
  "--enable-gpu-rasterization",
]

const preamble = `
  sessionStorage.setItem("departed", 400000)
  window.restored = new Set()
  addEventListener("contextrestored", event => restored.add(event.target), true)`

// The window is small, and the water and grain are still, so that two pictures can be compared.
const withPicture = (pixelRatio, play) => withPage({ preamble, flags }, async tab => {
  const screen = { width: 360, height: 440, deviceScaleFactor: pixelRatio, mobile: false }
  const features = [{ name: "prefers-reduced-motion", value: "reduce" }]
  await tab.send("Emulation.setDeviceMetricsOverride", screen)
  await tab.send("Emulation.setEmulatedMedia", { features })
  await tab.reload()
  await waitUntil(tab, `${tally}[2] === 400_000`)
  await play(tab)
})

// Returns a second after the browser has given back the last canvas.
async function restartGraphics(tab) {
  await tab.evaluate("restored.clear()")
  await tab.restartGraphics()
  await waitUntil(tab, `[...document.querySelectorAll("canvas")].every(it => restored.has(it))`, 60)
  await sleep(1000)
}

// How many pixels of a canvas pass a test, between two shares of its width. It reads a copy, since
// Chromium takes a canvas off the GPU once it has been read.
const countPixels = (id, test, from = 0, to = 1) => `(() => {
  const canvas = document.getElementById("${id}"), { width, height } = canvas
  const pen = new OffscreenCanvas(width, height).getContext("2d")
  pen.drawImage(canvas, 0, 0)
  const { data } = pen.getImageData(${from} * width, 0, ${to - from} * width, height)
  let count = 0
  for (let i = 0; i < data.length; i += 4) {
    const [red, , blue, alpha] = data.subarray(i, i + 4)
    if (alpha > 200 && ${test}) count++
  }
  return count
})()`

async function checkThePeople(tab) {
  for (const id of ["landscape", "far-bank", "near-bank"]) {
    assert(await tab.evaluate(countPixels(id, "true")) > 1000, `The ${id} is empty.`)
  }

  // A robe is much redder than a plank, and G's bridge is just to the right of the middle.
  const robes = countPixels("river", "red > 190 && blue < 100", 0.5, 0.625)
  const before = await tab.evaluate(robes)
  await moveOctaves(tab, 7)
  await tab.key("keyDown", "KeyG")
  await waitUntil(tab, `${robes} > ${before} + 100 * devicePixelRatio ** 2`)
  console.log("Both crowds came back, and G's bridge filled with people.")
}

const photograph = async tab => (await tab.send("Page.captureScreenshot")).data

// The page is taken to be drawn once it looks the same twice running.
async function settledPhotograph(tab) {
  for (let last; ; await sleep(500)) {
    const next = await photograph(tab)
    if (next === last) return next
    last = next
  }
}

// Whatever is drawn, and on however many canvases, not a pixel of the window may differ.
for (const pixelRatio of [1, 2]) {
  await withPicture(pixelRatio, async tab => {
    for (const when of ["before Go on", "after Go on"]) {
      if (when === "after Go on") await click(tab, "Go on")
      const before = await settledPhotograph(tab)
      await restartGraphics(tab)
      const where = `${when}, at a pixel ratio of ${pixelRatio}`
      assert(await photograph(tab) === before, `The picture changed ${where}.`)
      console.log(`The picture came back as it was ${where}.`)
    }
    await checkThePeople(tab)
  })
}
