// Just enough of the DevTools protocol to press keys in a real Chromium, in real time.
import { spawn } from "node:child_process"
import { EventEmitter, once } from "node:events"
import { mkdtempSync, rmSync } from "node:fs"
import { tmpdir } from "node:os"
import { join } from "node:path"

export async function openTab(extraFlags) {
  const profile = mkdtempSync(join(tmpdir(), "footsteps-"))
  const flags = ["--headless", "--mute-audio", "--remote-debugging-pipe", ...extraFlags]
  flags.push("--disable-background-networking", `--user-data-dir=${profile}`)
  if (process.env.STET_NO_BROWSER_SANDBOX) flags.push("--no-sandbox")
  const browser = spawn(process.env.CHROME_PATH ?? "chromium", flags, {
    stdio: ["ignore", "ignore", "pipe", "pipe", "pipe"],
    timeout: 400_000,
  })

  // Chromium's helpers outlive it for a moment, and go on writing to the profile. They all hold its
  // standard error, so with that as a pipe, "close" waits for the last of them.
  browser.stderr.resume()
  const exited = once(browser, "close")

  const replies = []
  const events = new EventEmitter()
  let unread = ""
  browser.stdio[4].setEncoding("utf8").on("data", chunk => {
    const messages = (unread + chunk).split("\0")
    unread = messages.pop()
    for (const message of messages.map(text => JSON.parse(text))) {
      if (message.method) events.emit(message.method)
      else replies[message.id](message)
    }
  })

  async function call(method, params, sessionId) {
    const id = replies.length
    const answered = new Promise(resolve => replies.push(resolve))
    browser.stdio[3].write(JSON.stringify({ id, method, params, sessionId }) + "\0")
    const reply = await Promise.race([answered, exited])
    if (!reply.result) throw new Error(`${method} failed: ${JSON.stringify(reply)}`)
    return reply.result
  }

  const { targetId } = await call("Target.createTarget", { url: "about:blank" })
  const { sessionId } = await call("Target.attachToTarget", { targetId, flatten: true })
  const send = (method, params = {}) => call(method, params, sessionId)
  await send("Page.enable")

  return {
    send,
    key: (type, code) => send("Input.dispatchKeyEvent", { type, key: code, code }),
    async evaluate(expression, { userGesture = false } = {}) {
      const options = { expression, userGesture, awaitPromise: true, returnByValue: true }
      const { result, exceptionDetails } = await send("Runtime.evaluate", options)
      if (exceptionDetails) throw new Error(`${expression} failed: ${result.description}`)
      return result.value
    },
    async setWindowState(windowState) {
      const { windowId } = await call("Browser.getWindowForTarget", { targetId })
      await call("Browser.setWindowBounds", { windowId, bounds: { windowState } })
    },
    restartGraphics: () => call("Browser.crashGpuProcess"),
    async reload() {
      const loaded = once(events, "Page.loadEventFired")
      await send("Page.reload")
      await Promise.race([loaded, exited])
    },
    async close() {
      browser.kill()
      await exited
      rmSync(profile, { recursive: true, force: true, maxRetries: 10 })
    },
  }
}
