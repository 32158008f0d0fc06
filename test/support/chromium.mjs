// Drives the built page in Chromium, for what a page test's browser hasn't got.
import { spawn } from "node:child_process"
import { mkdtempSync, readFileSync, rmSync } from "node:fs"
import { createServer } from "node:http"
import { tmpdir } from "node:os"
import { join } from "node:path"
import { setTimeout as sleep } from "node:timers/promises"

export { sleep }

// /elsewhere stands for any other page.
function serve(request, response) {
  const path = new URL(request.url, "http://site").pathname
  response.setHeader("content-type", path.endsWith(".js") ? "text/javascript" : "text/html")
  if (path === "/elsewhere") return response.end("<p>Elsewhere</p>")
  try {
    response.end(readFileSync(join(process.env.SITE, path === "/" ? "index.html" : path)))
  } catch {
    response.writeHead(404).end()
  }
}

// Gives a function that sends one command of the DevTools protocol.
function connect(chromium) {
  const waiting = new Map()
  let unread = "", lastId = 0
  chromium.stdio[4].setEncoding("utf8").on("data", text => {
    const messages = (unread + text).split("\0")
    unread = messages.pop()
    for (const message of messages.map(text => JSON.parse(text))) waiting.get(message.id)?.(message)
  })

  return (method, params, sessionId) => new Promise((resolve, reject) => {
    waiting.set(++lastId, ({ result, error }) => error ? reject(Error(`${method}: ${error.message}`)) : resolve(result))
    chromium.stdio[3].write(JSON.stringify({ id: lastId, method, params, sessionId }) + "\0")
  })
}

class Tab {
  constructor(send, origin) { Object.assign(this, { send, origin }) }

  // Calls a function in the page.
  async run(code, ...values) {
    const expression = `(${code})(...${JSON.stringify(values)})`
    const { result, exceptionDetails } =
      await this.send("Runtime.evaluate", { expression, awaitPromise: true, returnByValue: true })
    if (exceptionDetails) throw Error(result.description)
    return result.value
  }

  // A page that's being left or loaded can't answer, which counts as false.
  async until(code, ...values) {
    for (const start = Date.now(); Date.now() - start < 60_000; await sleep(20)) {
      if (await this.run(code, ...values).catch(() => false)) return
    }
    throw Error(`this never came true: ${code} ${values}`)
  }

  // Waits until the page has held still for ten frames, or gives up after sixty.
  settle() {
    return this.run(async () => {
      for (let frame = 0, still = 0; frame < 60 && still < 10; frame++) {
        const top = scrollY
        await new Promise(requestAnimationFrame)
        still = scrollY === top ? still + 1 : 0
      }
    })
  }

  // Takes a step that ends on another page, or on this one afresh.
  async navigate(step) {
    await this.run(() => {
      window.isLeaving = true
      addEventListener("pagehide", () => { window.isLeaving = false })
    })
    await step()
    await this.until(() => !window.isLeaving && document.readyState === "complete" && !!document.querySelector("p"))
    await this.settle()
  }

  visit(address) { return this.navigate(() => this.send("Page.navigate", { url: this.origin + address })) }

  resize(width, height) {
    return this.send("Emulation.setDeviceMetricsOverride", { width, height, deviceScaleFactor: 1, mobile: false })
  }

  text(selector) { return this.run(selector => document.querySelector(selector).textContent.trim(), selector) }
  box(selector) { return this.run(selector => document.querySelector(selector).getBoundingClientRect().toJSON(), selector) }

  async skipTo(beat) {
    await this.run(beat => {
      const slider = document.querySelector("[aria-label=Time]")
      slider.value = beat
      for (const name of ["input", "change"]) slider.dispatchEvent(new Event(name, { bubbles: true }))
    }, beat)
    await this.settle()
  }

  async clickAt(x, y, heldFor = 0) {
    const mouse = (type, button) => this.send("Input.dispatchMouseEvent", { type, x, y, button, clickCount: 1 })
    await mouse("mouseMoved", "none")
    await Promise.all([mouse("mousePressed", "left"), sleep(heldFor).then(() => mouse("mouseReleased", "left"))])
  }

  async middleOf(selector) {
    const { x, y, width, height } = await this.box(selector)
    return { x: x + width / 2, y: y + height / 2 }
  }

  async hover(selector) {
    await this.send("Input.dispatchMouseEvent", { type: "mouseMoved", ...await this.middleOf(selector) })
  }

  async click(selector) {
    const { x, y } = await this.middleOf(selector)
    await this.clickAt(x, y)
  }
}

export async function withTab(flags, use) {
  const server = createServer(serve)
  await new Promise(resolve => server.listen(0, "127.0.0.1", resolve))
  const profile = mkdtempSync(join(tmpdir(), "lily-"))

  // Root can't have Chromium's sandbox, and it only ever opens this site.
  const sandbox = process.getuid?.() === 0 ? ["--no-sandbox"] : []
  const chromium = spawn(
    process.env.CHROME_PATH ?? "chromium",
    ["--headless", "--remote-debugging-pipe", `--user-data-dir=${profile}`, "--disable-background-networking", ...sandbox, ...flags],
    { stdio: ["ignore", "ignore", "ignore", "pipe", "pipe"] },
  )
  const hasExited = new Promise(resolve => chromium.on("exit", resolve))
  const send = connect(chromium)
  try {
    const { targetId } = await send("Target.createTarget", { url: "about:blank" })
    const { sessionId } = await send("Target.attachToTarget", { targetId, flatten: true })
    const tab = new Tab((method, params) => send(method, params, sessionId), `http://127.0.0.1:${server.address().port}`)
    await tab.send("Page.enable")
    await use(tab)
  } finally {
    send("Browser.close")
    await hasExited
    server.close()
    rmSync(profile, { recursive: true, force: true, maxRetries: 10 })
  }
}
