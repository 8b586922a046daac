// Opens the built site in Chromium, for the browser's settings that a page test can't change: its
// size of text, and forced colors.
import { spawn } from "node:child_process"
import { once } from "node:events"
import { mkdtempSync, readFileSync, rmSync } from "node:fs"
import { createServer } from "node:http"
import { tmpdir } from "node:os"
import { join } from "node:path"

// Runs in the page, before its own script. Frames then come only when they're asked for, and each
// visit deals the same games. To make those quick, timers are cut short and the kiln isn't painted.
function takeOverThePage() {
  let waiting = new Map(), lastId = 0, now = 0, seed = 7
  window.requestAnimationFrame = callback => (waiting.set(++lastId, callback), lastId)
  window.cancelAnimationFrame = id => waiting.delete(id)
  window.passFrames = async count => {
    for (let frame = 0; frame < count; frame++) {
      const due = waiting
      waiting = new Map()
      now += 100
      for (const callback of due.values()) callback(now)
      await scheduler.yield()
    }
  }
  const { setTimeout } = window
  window.setTimeout = (callback, ms) => setTimeout(callback, ms / 100)
  crypto.getRandomValues = words => {
    const bytes = new Uint8Array(words.buffer, words.byteOffset, words.byteLength)
    bytes.forEach((_, i) => bytes[i] = seed = seed * 48271 % 2147483647)
    return words
  }
  const { getContext } = HTMLCanvasElement.prototype
  HTMLCanvasElement.prototype.getContext = function (...args) {
    return ["kiln", "backdrop"].includes(this.id) ? null : getContext.apply(this, args)
  }
}

async function serveSite() {
  const server = createServer((request, response) => {
    const file = request.url === "/" ? "index.html" : request.url
    response.setHeader("content-type", file.endsWith(".js") ? "text/javascript" : "text/html")
    try {
      response.end(readFileSync(join(process.env.SITE, file)))
    } catch {
      response.writeHead(404).end()
    }
  })
  await once(server.listen(0, "127.0.0.1"), "listening")
  return server
}

// Gives a function that sends a command of the DevTools protocol, and waits for its answer.
function connect(chromium) {
  const pending = new Map()
  let lastId = 0, unread = ""
  chromium.stdio[4].setEncoding("utf8").on("data", text => {
    const messages = (unread + text).split("\0")
    unread = messages.pop()
    for (const { id, result, error } of messages.map(message => JSON.parse(message))) {
      if (error) pending.get(id)?.reject(new Error(error.message))
      else pending.get(id)?.resolve(result)
      pending.delete(id)
    }
  })
  chromium.on("exit", () => pending.forEach(({ reject }) => reject(new Error("Chromium ended"))))
  return (method, params = {}, sessionId) => new Promise((resolve, reject) => {
    pending.set(++lastId, { resolve, reject })
    chromium.stdio[3].write(JSON.stringify({ id: lastId, method, params, sessionId }) + "\0")
  })
}

class Page {
  constructor(send, address) {
    Object.assign(this, { send, address })
  }

  // Calls a function in the page, so it can use only its arguments and the page's globals.
  async run(code, ...args) {
    const expression = `(${code})(...${JSON.stringify(args)})`
    const { result, exceptionDetails } =
      await this.send("Runtime.evaluate", { expression, awaitPromise: true, returnByValue: true })
    if (exceptionDetails) throw new Error(exceptionDetails.exception.description)
    return result.value
  }

  async waitFor(selector) {
    while (!await this.run(selector => document.querySelector(selector) !== null, selector)) {
      await new Promise(resolve => setTimeout(resolve, 20))
    }
  }

  // Loads the first screen, with these records for the firings.
  async open(bests) {
    await this.send("Page.navigate", { url: `${this.address}licenses.txt` })
    await this.run(bests => localStorage.setItem("records", JSON.stringify({ bests })), bests)
    await this.send("Page.navigate", { url: this.address })
    await this.waitFor("#press")
  }

  resize(width, height) {
    const metrics = { width, height, deviceScaleFactor: 1, mobile: false }
    return this.send("Emulation.setDeviceMetricsOverride", metrics)
  }

  setTouchScreen(enabled) {
    return this.send("Emulation.setTouchEmulationEnabled", { enabled })
  }

  setTextSize(pixels) {
    return this.send("Page.setFontSizes", { fontSizes: { standard: pixels } })
  }

  // The scheme is "dark" or "light".
  forceColors(scheme) {
    const features = [
      { name: "forced-colors", value: "active" },
      { name: "prefers-color-scheme", value: scheme },
    ]
    return this.send("Emulation.setEmulatedMedia", { features })
  }

  click(selector) {
    return this.run(selector => document.querySelector(selector).click(), selector)
  }

  passFrames(count) {
    return this.run(count => passFrames(count), count)
  }

  // Gives a picture of the window, as a PNG in base64.
  async screenshot() {
    return (await this.send("Page.captureScreenshot")).data
  }
}

// Runs `check(page, report)`, and fails the script if that reports any fault.
export async function checkInChromium(check) {
  const server = await serveSite()
  const profile = mkdtempSync(join(tmpdir(), "kiln-"))
  const chromium = spawn(
    process.env.CHROME_PATH || process.env.CHROME || "chromium",
    ["--headless", "--no-sandbox", "--mute-audio", "--remote-debugging-pipe", `--user-data-dir=${profile}`],
    { stdio: ["ignore", "ignore", "ignore", "pipe", "pipe"] },
  )
  const send = connect(chromium), ended = once(chromium, "close"), faults = []
  try {
    const { targetId } = await send("Target.createTarget", { url: "about:blank" })
    const { sessionId } = await send("Target.attachToTarget", { targetId, flatten: true })
    const address = `http://127.0.0.1:${server.address().port}/`
    const page = new Page((method, params) => send(method, params, sessionId), address)
    await page.send("Page.enable")
    await page.send("Page.addScriptToEvaluateOnNewDocument", { source: `(${takeOverThePage})()` })
    await check(page, (place, found) => faults.push(...found.map(fault => `${place}: ${fault}`)))
  } finally {
    send("Browser.close").catch(() => {})
    await ended
    server.close()
    rmSync(profile, { recursive: true, force: true, maxRetries: 5 })
  }

  for (const fault of faults) console.error(fault)
  console.log(`${faults.length} faults`)
  if (faults.length > 0) process.exitCode = 1
}
