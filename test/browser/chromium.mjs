// Drives the built site in a real Chromium, for what a page test can't bring about.
import { spawn } from "node:child_process"
import { once } from "node:events"
import { mkdtempSync, readFileSync, rmSync } from "node:fs"
import { createServer } from "node:http"
import { tmpdir } from "node:os"
import { extname, join } from "node:path"
import { setTimeout as sleep } from "node:timers/promises"

const types = { ".html": "text/html", ".js": "text/javascript", ".css": "text/css" }

export async function until(condition) {
  const deadline = Date.now() + 120_000
  while (!await condition()) {
    if (Date.now() > deadline) throw new Error(`this never came true: ${condition}`)
    await sleep(10)
  }
}

// Calls `steps` with a function that opens a window on the site. The windows share their storage.
export async function withChromium(steps) {
  const server = createServer((request, response) => {
    if (request.url === "/hold") return server.emit("held", () => response.end())
    const file = join(process.env.SITE, request.url === "/" ? "index.html" : request.url)
    try {
      const body = readFileSync(file)
      response.writeHead(200, { "content-type": types[extname(file)] ?? "image/svg+xml" }).end(body)
    } catch {
      response.writeHead(404).end()
    }
  })
  await new Promise(listening => server.listen(0, "127.0.0.1", listening))

  const profile = mkdtempSync(join(tmpdir(), "foam-nest-"))
  const chromium = spawn(
    process.env.CHROME_PATH || "chromium",
    ["--headless", "--no-sandbox", "--disable-gpu", "--remote-debugging-pipe", `--user-data-dir=${profile}`],
    { stdio: ["ignore", "ignore", "ignore", "pipe", "pipe"], timeout: 15 * 60_000 },
  )
  const send = connect(chromium)
  try {
    await steps(width => openWindow(send, server, width))
  } finally {
    const closed = once(chromium, "close")
    send("Browser.close")
    await closed
    server.close()
    rmSync(profile, { recursive: true, force: true, maxRetries: 10 })
  }
}

// Returns a function that sends a command of the DevTools protocol, and gives its result.
function connect(chromium) {
  const waiting = new Map()
  let [lastId, unread] = [0, ""]
  chromium.stdio[4].setEncoding("utf8").on("data", text => {
    const messages = (unread + text).split("\0")
    unread = messages.pop()
    for (const message of messages.map(it => JSON.parse(it))) waiting.get(message.id)?.(message)
  })

  return (method, params = {}, sessionId) => new Promise((resolve, reject) => {
    waiting.set(++lastId, ({ result, error }) =>
      error ? reject(new Error(`${method}: ${error.message}`)) : resolve(result))
    chromium.stdio[3].write(JSON.stringify({ id: lastId, method, params, sessionId }) + "\0")
  })
}

async function openWindow(sendToBrowser, server, width) {
  const url = `http://127.0.0.1:${server.address().port}/`
  const { targetId } = await sendToBrowser(
    "Target.createTarget", { url: "about:blank", newWindow: true, width, height: 700 })
  const { sessionId } = await sendToBrowser("Target.attachToTarget", { targetId, flatten: true })
  const send = (method, params) => sendToBrowser(method, params, sessionId)

  // Calls a function in the page.
  async function run(code, ...values) {
    const { result, exceptionDetails } = await send("Runtime.evaluate", {
      expression: `(${code})(...${JSON.stringify(values)})`, awaitPromise: true, returnByValue: true,
    })
    if (exceptionDetails) throw new Error(result.description)
    return result.value
  }

  // Resolves once the page has had nothing to do but draw for some frames.
  const rest = () => run(async () => {
    for (let frames = 0; frames < 4; frames++) {
      await new Promise(requestAnimationFrame)
      await new Promise(woken => setTimeout(woken, 20))
    }
  })

  async function load() {
    await run(() => { window.isOld = true })
    await send("Page.navigate", { url })
    const isDrawn = () => !window.isOld && document.querySelector("canvas")?.width > 300
    await until(() => run(isDrawn).catch(() => false))
    await rest()
  }

  // Keeps the page busy, as a long replay would, until the function that this returns is called.
  async function hold() {
    run(() => {
      const request = new XMLHttpRequest()
      request.open("GET", "/hold", false)
      request.send()
    })
    const [release] = await once(server, "held")
    return release
  }

  // The events are all sent at once, so they queue up if the page is busy, as a person's would.
  const press = (key, modifiers = 0) => Promise.all(
    ["keyDown", "keyUp"].map(type => send("Input.dispatchKeyEvent", { type, key, modifiers })))
  const clickAt = ({ x, y }) => Promise.all(["mousePressed", "mouseReleased"].map(type =>
    send("Input.dispatchMouseEvent", { type, x, y, button: "left", clickCount: 1 })))

  await send("Emulation.setFocusEmulationEnabled", { enabled: true })
  await load()
  return {
    send, run, rest, load, hold, press, clickAt,
    type: letters => Promise.all([...letters].map(letter => press(letter))),
    texts: selector => run(it => [...document.querySelectorAll(it)].map(found => found.textContent), selector),
    middleOf: selector => run(it => {
      const box = document.querySelector(it).getBoundingClientRect()
      return { x: box.x + box.width / 2, y: box.y + box.height / 2 }
    }, selector),
  }
}
