// Serves the built site, and plays it in Chromium through the DevTools protocol.
import { spawn } from "node:child_process"
import { EventEmitter, once } from "node:events"
import { mkdtempSync, readFileSync } from "node:fs"
import { rm } from "node:fs/promises"
import { createServer } from "node:http"
import { tmpdir } from "node:os"
import { extname, join } from "node:path"

const types = { ".html": "text/html", ".js": "text/javascript", ".css": "text/css" }
const server = createServer((request, response) => {
  const path = new URL(request.url, "http://site").pathname.replace(/\/$/, "/index.html")
  try {
    const body = readFileSync(join(process.env.SITE, path))
    response.writeHead(200, { "content-type": types[extname(path)] ?? "image/svg+xml" }).end(body)
  } catch {
    response.writeHead(404).end()
  }
})
await once(server.listen(0, "127.0.0.1"), "listening")
export const site = `http://127.0.0.1:${server.address().port}/`

const profile = mkdtempSync(join(tmpdir(), "coin-"))
const chromium = spawn(
  process.env.CHROME ?? process.env.CHROME_PATH ?? "chromium",
  ["--headless", "--no-sandbox", "--mute-audio", "--remote-debugging-pipe", `--user-data-dir=${profile}`],
  { stdio: ["ignore", "ignore", "ignore", "pipe", "pipe"] },
)

// A reply is emitted under its request's id, and an event under its session and its name.
const messages = new EventEmitter()
let unread = "", lastId = 0
chromium.stdio[4].setEncoding("utf8").on("data", text => {
  const whole = (unread + text).split("\0")
  unread = whole.pop()
  for (const message of whole.map(json => JSON.parse(json))) {
    messages.emit(message.id ?? `${message.sessionId} ${message.method}`, message)
  }
})

async function next(name) {
  const [message] = await once(messages, name, { signal: AbortSignal.timeout(60_000) })
  if (message.error) throw new Error(message.error.message)
  return message.result ?? message.params
}

function send(method, params, sessionId) {
  chromium.stdio[3].write(JSON.stringify({ id: ++lastId, method, params, sessionId }) + "\0")
  return next(lastId)
}

export async function quit() {
  chromium.kill()
  await once(chromium, "close")
  server.close().closeAllConnections()

  // Chromium's helpers may still be writing, and unlike rmSync, this looks again on each retry.
  await rm(profile, { recursive: true, force: true, maxRetries: 10 })
}

// This runs in the page. Frames come only when a test asks, so a slow machine plays the same game.
function takeOverFrames() {
  let waiting = new Map(), lastId = 0, now = 0
  window.requestAnimationFrame = callback => (waiting.set(++lastId, callback), lastId)
  window.cancelAnimationFrame = id => waiting.delete(id)
  window.play = async milliseconds => {
    for (const end = now + milliseconds; now < end; ) {
      const due = waiting
      waiting = new Map()
      now += 100
      for (const callback of due.values()) callback(now)
      await scheduler.yield()
    }
  }
}

// Opens the site in a browser that has no scores, or else in that of the tab that it's `beside`.
// `script` runs before the page's own.
export async function openTab({ beside, script = "" } = {}) {
  const { browserContextId } = beside ?? (await send("Target.createBrowserContext"))
  const { targetId } = await send("Target.createTarget", { url: "about:blank", browserContextId })
  const { sessionId } = await send("Target.attachToTarget", { targetId, flatten: true })
  const tab = {
    browserContextId,
    send: (method, params) => send(method, params, sessionId),
    next: event => next(`${sessionId} ${event}`),
    async run(expression) {
      const reply = await tab.send("Runtime.evaluate", { expression, awaitPromise: true, returnByValue: true })
      if (reply.exceptionDetails) throw new Error(reply.result.description)
      return reply.result.value
    },
    wait: milliseconds => tab.run(`play(${milliseconds})`),
    texts: selector => tab.run(`[...document.querySelectorAll("${selector}")].map(it => it.ariaLabel ?? it.textContent)`),
    async waitFor(selector, text) {
      for (const deadline = Date.now() + 60_000; Date.now() < deadline; ) {
        if ((await tab.texts(selector))[0] === text) return
        await tab.wait(100)
      }
      throw new Error(`${selector} never read ${text}`)
    },
    resize: (width, height, deviceScaleFactor = 1) =>
      tab.send("Emulation.setDeviceMetricsOverride", { width, height, deviceScaleFactor, mobile: false }),
    setTextSize: standard => tab.send("Page.setFontSizes", { fontSizes: { standard } }),
    close: () => send("Target.closeTarget", { targetId }),
    space: type => tab.send("Input.dispatchKeyEvent", { type, key: " ", code: "Space", windowsVirtualKeyCode: 32 }),
  }
  await tab.send("Page.enable")
  await tab.send("Page.addScriptToEvaluateOnNewDocument", { source: `(${takeOverFrames})(); ${script}` })
  await Promise.all([tab.next("Page.loadEventFired"), tab.send("Page.navigate", { url: site })])
  await tab.waitFor(".reading", "Monday")
  return tab
}

// This runs in the page, and leaves no room for one more character.
export function fillStorage() {
  let filler = ""
  for (let size = 1 << 23; size >= 1; size >>= 1) {
    try {
      localStorage.setItem("filler", filler + "x".repeat(size))
      filler += "x".repeat(size)
    } catch {}
  }
}

// This runs in the page, before the page's own script.
export function refuseStorage() {
  Object.defineProperty(window, "localStorage", { get() { throw new DOMException("denied", "SecurityError") } })
}
