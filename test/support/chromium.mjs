// Drives the built page in Chromium, for what a page test can't set: the speed of the processor,
// the time of a tap, forced colors, the browser's font and a refusal of the clipboard. Run a script
// by `stet test --scripts`.
import { spawn } from "node:child_process"
import { mkdtempSync, readFileSync, rmSync } from "node:fs"
import { createServer } from "node:http"
import { tmpdir } from "node:os"
import { extname, join } from "node:path"

const types = { ".html": "text/html", ".js": "text/javascript", ".svg": "image/svg+xml" }

function serveSite() {
  const server = createServer((request, response) => {
    const { pathname } = new URL(request.url, "http://site")
    const file = join(process.env.SITE, pathname === "/" ? "index.html" : pathname)
    try {
      const body = readFileSync(file)
      response.writeHead(200, { "content-type": types[extname(file)] ?? "text/plain" }).end(body)
    } catch {
      response.writeHead(404).end()
    }
  })

  // If Chromium dies, the server doesn't keep the script waiting.
  server.unref()
  return new Promise(resolve => server.listen(0, "127.0.0.1", () => resolve(server)))
}

// Returns a function that sends a command of the DevTools protocol, and waits for its result.
function connect(chromium) {
  const waiting = new Map()
  let lastId = 0, unread = ""
  chromium.stdio[4].setEncoding("utf8").on("data", data => {
    const messages = (unread + data).split("\0")
    unread = messages.pop()
    for (const message of messages.map(text => JSON.parse(text))) waiting.get(message.id)?.(message)
  })
  return async (method, params, sessionId) => {
    const id = ++lastId
    chromium.stdio[3].write(JSON.stringify({ id, method, params, sessionId }) + "\0")
    const { result, error } = await new Promise(resolve => waiting.set(id, resolve))
    waiting.delete(id)
    if (error) throw new Error(`${method}: ${error.message}`)
    return result
  }
}

export const sleep = ms => new Promise(resolve => setTimeout(resolve, ms))

export const openingNight = "?show=bird-tool-fruit-1"
export const named = label => `[aria-label="${label}"]`

class Tab {
  constructor(send, origin) { Object.assign(this, { send, origin }) }

  // Calls a function in the page, and returns its result.
  async run(code, ...args) {
    const { result, exceptionDetails } = await this.send("Runtime.evaluate", {
      expression: `(${code})(...${JSON.stringify(args)})`, awaitPromise: true, returnByValue: true,
    })
    if (exceptionDetails) throw new Error(exceptionDetails.exception.description)
    return result.value
  }

  // Waits until the page has been drawn, and its styles have stopped moving.
  settle() {
    return this.run(async () => {
      for (let calm = 0; calm < 3; calm = document.getAnimations().length ? 0 : calm + 1) {
        await new Promise(requestAnimationFrame)
      }
    })
  }

  async visit(query) {
    await this.send("Page.navigate", { url: `${this.origin}/${query}` })
    while (!await this.run(() => !!document.querySelector(".over-stands"))) await sleep(20)
    await this.settle()
  }

  // The stage is kept still, since painting it takes most of a script's time.
  emulateMedia(features = {}) {
    const all = Object.entries({ "prefers-reduced-motion": "reduce", ...features })
    return this.send("Emulation.setEmulatedMedia", {
      features: all.map(([name, value]) => ({ name, value })),
    })
  }

  async resize(width, height, mobile = false) {
    await this.send("Emulation.setDeviceMetricsOverride", {
      width, height, mobile, deviceScaleFactor: 1,
    })
    await this.settle()
  }

  // Denies the page a permission, such as "clipboard-write".
  async refuse(name) {
    const { browserContextId } = (await this.send("Target.getTargetInfo")).targetInfo
    await this.send("Browser.setPermission", { permission: { name }, setting: "denied", browserContextId })
  }

  async holdPhone() {
    await this.send("Emulation.setTouchEmulationEnabled", { enabled: true })
    await this.resize(390, 844, true)
  }

  // The time is when the finger came down, however much later the page hears of it.
  tap(point, time) {
    const touch = (type, touchPoints, ms) =>
      this.send("Input.dispatchTouchEvent", { type, touchPoints, timestamp: ms / 1000 })
    return Promise.all([touch("touchStart", [point], time), touch("touchEnd", [], time + 40)])
  }

  async type(letters) {
    for (const key of letters) {
      for (const type of ["keyDown", "keyUp"]) await this.send("Input.dispatchKeyEvent", { type, key })
    }
    await this.settle()
  }

  // Presses controls from inside the page, with no pointer.
  async press(...selectors) {
    await this.run(async selectors => {
      for (const selector of selectors) await document.querySelector(selector).click()
    }, selectors)
    await this.settle()
  }

  // Types a row such as "Hrg Er Ob" onto a clear stage, and tints it with the beads.
  async build(notation) {
    const parts = notation.split(" ")
    await this.type(parts.map(part => part[0]))
    await this.press(...parts.flatMap((part, stand) =>
      ["red", "green", "blue"]
        .filter(lamp => !part.includes(lamp[0]))
        .map(lamp => named(`${part[0]} on stand ${stand + 1} blocks ${lamp}`))))
  }

  // Scrolls an element to the window's "center", "start" or "end", and returns its middle.
  async scrollTo(selector, block = "center") {
    await this.run((it, block) => document.querySelector(it).scrollIntoView({ block }), selector, block)
    await this.settle()
    const { x, y, width, height } = await this.box(selector)
    return { x: x + width / 2, y: y + height / 2 }
  }

  box(selector) {
    return this.run(it => document.querySelector(it).getBoundingClientRect().toJSON(), selector)
  }

  // The red lamp's shadow, from the canvas's description.
  shadow() {
    return this.run(() => document.querySelector("canvas").ariaLabel.match(/casts (\w+)/)[1])
  }

  // Saves up to sixty shows in place of all that's saved, and goes to the lobby.
  async saveOtherShows(count) {
    const codes = ["weather", "gem", "city", "boat", "dog"].flatMap(blue =>
      ["instrument", "fish", "bird", "tool"].flatMap(red =>
        [0, 1, 2].map(spare => `${red}-vegetable-${blue}-${spare}`)))
    const shows = Object.fromEntries(codes.slice(0, count).map(code => [code, { stars: 1 }]))
    await this.visit("")
    await this.run(shows => { localStorage.progress = JSON.stringify({ shows }) }, shows)
    await this.visit("")
  }

  // Makes a move in each show, so that the lobby lists them from the last to the first.
  async playIn(codes) {
    for (const code of codes) {
      await this.visit(`?show=${code}`)
      await this.type("a")
    }
  }
}

// Runs each test in a tab of its own, with nothing saved, and fails the script if any throws.
export async function runTests(tests) {
  const profile = mkdtempSync(join(tmpdir(), "shadows-"))
  const chromium = spawn(
    process.env.CHROME_PATH ?? process.env.CHROME ?? "chromium",
    // Chromium has no sandbox for root, and it loads nothing but this page.
    ["--headless", "--no-sandbox", "--remote-debugging-pipe", `--user-data-dir=${profile}`],
    { stdio: ["ignore", "ignore", "ignore", "pipe", "pipe"] },
  )
  const send = connect(chromium), server = await serveSite()
  for (const [title, test] of Object.entries(tests)) {
    const context = await send("Target.createBrowserContext")
    const target = await send("Target.createTarget", { url: "about:blank", ...context })
    const { sessionId } = await send("Target.attachToTarget", { ...target, flatten: true })
    const tab = new Tab(
      (method, params) => send(method, params, sessionId),
      `http://127.0.0.1:${server.address().port}`,
    )
    try {
      await tab.emulateMedia()
      await test(tab)
      console.log(`passed: ${title}`)
    } catch (error) {
      console.log(`FAILED: ${title}\n${error.message}`)
      process.exitCode = 1
    }
    await send("Target.disposeBrowserContext", context)
  }

  server.close()
  chromium.on("exit", () => rmSync(profile, { recursive: true, force: true, maxRetries: 5 }))
  await send("Browser.close")
}
