// Serves the built site on the loopback address, and opens it in Chromium.
import assert from "node:assert/strict"
import { readFile } from "node:fs/promises"
import { createServer } from "node:http"
import { extname, join } from "node:path"
import { setTimeout as sleep } from "node:timers/promises"
import { openTab } from "./chromium.mjs"

const site = process.env.SITE ?? "site/tmp/site"
const types = { ".html": "text/html", ".js": "text/javascript", ".svg": "image/svg+xml" }

// An expression for how many are waiting, crossing and arrived.
export const tally = `[...document.querySelectorAll(".tally dd")]
  .map(figure => Number(figure.textContent.replaceAll(",", "")))`

export async function waitUntil(tab, condition, seconds = 30) {
  const deadline = Date.now() + seconds * 1000
  while (!(await tab.evaluate(condition))) {
    if (Date.now() > deadline) {
      assert.fail(`The tally is ${await tab.evaluate(tally)}. This never became true: ${condition}`)
    }
    await sleep(50)
  }
}

export const waitForTally = (tab, counts) => waitUntil(tab, `${tally}.join() === "${counts}"`)

export async function click(tab, label) {
  const button = `[...document.querySelectorAll("button")].find(it => it.textContent == "${label}")`
  await waitUntil(tab, `${button} !== undefined`)
  await tab.evaluate(`${button}.click()`, { userGesture: true })
}

export async function moveOctaves(tab, octaves) {
  const key = octaves > 0 ? "PageUp" : "PageDown"
  for (let i = 0; i < Math.abs(octaves); i++) await tab.key("keyDown", key)
}

// Sends each type of event for each key in one moment, since the page runs nothing between them.
export const sendKeys = (tab, types, codes) => tab.evaluate(`
  for (const type of ${JSON.stringify(types)}) {
    for (const code of ${JSON.stringify(codes)}) {
      const event = new KeyboardEvent(type, { code, bubbles: true, cancelable: true })
      document.querySelector("main").dispatchEvent(event)
    }
  }`, { userGesture: true })

// The quickest tap there can be.
export const tap = (tab, code) => sendKeys(tab, ["keydown", "keyup"], [code])

export const keepBusy = (tab, seconds) =>
  tab.evaluate(`for (const end = Date.now() + ${1000 * seconds}; Date.now() < end; );`)

export const boxOf = (tab, selector) =>
  tab.evaluate(`document.querySelector("${selector}").getBoundingClientRect().toJSON()`)

export async function middleOf(tab, selector) {
  const box = await boxOf(tab, selector)
  return { x: box.x + box.width / 2, y: box.y + box.height / 2 }
}

// A real click, which also moves the focus.
export async function clickAt(tab, selector) {
  const press = { ...await middleOf(tab, selector), button: "left", clickCount: 1 }
  for (const type of ["mousePressed", "mouseReleased"]) {
    await tab.send("Input.dispatchMouseEvent", { type, ...press })
  }
}

// An expression for what the looper is doing, and the phrase's length and count.
export const readout = `[...document.querySelectorAll(".readout span")].map(it => it.textContent)`

export const waitForLooper = (tab, state) => waitUntil(tab, `${readout}[0] === "${state}"`)

// `preamble` runs before the page does, `extraFiles` are served beside the site's own, and `flags`
// are for Chromium.
export async function withPage({ preamble = "", extraFiles = {}, flags = [] }, play) {
  const server = createServer(async (request, response) => {
    const path = request.url === "/" ? "/index.html" : request.url
    const body = extraFiles[path] ?? (await readFile(join(site, path)).catch(() => null))
    response.writeHead(body ? 200 : 404, { "content-type": types[extname(path)] ?? "" }).end(body)
  }).listen(0, "127.0.0.1")

  const tab = await openTab(flags)
  try {
    await tab.send("Page.addScriptToEvaluateOnNewDocument", { source: preamble })
    await tab.send("Page.navigate", { url: `http://127.0.0.1:${server.address().port}/` })
    await waitUntil(tab, `${tally}.length === 3`)
    await play(tab)
  } finally {
    await tab.close()
    server.close()
  }
}
