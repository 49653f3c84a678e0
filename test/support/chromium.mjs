// Serves the built site on the loopback address, and drives Chromium through its DevTools pipe.
import { spawn } from "node:child_process"
import { once } from "node:events"
import { existsSync, mkdtempSync, readFileSync, rmSync } from "node:fs"
import { createServer } from "node:http"
import { tmpdir } from "node:os"
import { extname, join } from "node:path"

const contentTypes = { ".html": "text/html", ".js": "text/javascript", ".css": "text/css", ".svg": "image/svg+xml" }

// Opens the page in a new browser, and passes `use` its tab and a function that opens another.
// The functions in `preparations` run in the page, before any of the page's own code.
export async function withPage(preparations, use) {
  const server = serve(process.env.SITE)
  await once(server, "listening")
  const browser = launch()
  async function openTab() {
    const { targetId } = await browser.send("Target.createTarget", { url: "about:blank" })
    const { sessionId } = await browser.send("Target.attachToTarget", { targetId, flatten: true })
    const send = (method, params) => browser.send(method, params, sessionId)
    await send("Page.enable")
    for (const prepare of preparations) {
      await send("Page.addScriptToEvaluateOnNewDocument", { source: `(${prepare})()` })
    }

    await send("Page.navigate", { url: `http://127.0.0.1:${server.address().port}/` })
    return { send, run: (code, ...values) => run(send, code, values) }
  }

  try {
    await use(await openTab(), openTab)
  } finally {
    server.close()
    await browser.close()
  }
}

// Calls a function in the page, and returns its result.
async function run(send, code, values) {
  const expression = `(${code})(...${JSON.stringify(values)})`
  const reply = await send("Runtime.evaluate", { expression, awaitPromise: true, returnByValue: true })
  if (reply.exceptionDetails) throw new Error(reply.result.description)
  return reply.result.value
}

function serve(folder) {
  return createServer((request, response) => {
    const path = join(folder, request.url === "/" ? "index.html" : join("/", request.url))
    if (!existsSync(path)) return response.writeHead(404).end()
    response.writeHead(200, { "content-type": contentTypes[extname(path)] }).end(readFileSync(path))
  }).listen(0, "127.0.0.1")
}

function launch() {
  const profile = mkdtempSync(join(tmpdir(), "signs-"))
  const flags = ["--headless", "--remote-debugging-pipe", "--disable-background-networking", "--mute-audio"]
  flags.push("--window-size=1280,900", `--user-data-dir=${profile}`)

  // Chromium's own sandbox doesn't run as root.
  if (process.getuid?.() === 0) flags.push("--no-sandbox")
  const stdio = ["ignore", "ignore", "pipe", "pipe", "pipe"]
  const child = spawn(process.env.CHROME_PATH || "chromium", flags, { stdio, timeout: 180_000 })

  // Its helpers write to the profile too, and share its stderr. That closes when the last has ended.
  child.stderr.resume()
  const ended = once(child, "close")

  const waiting = []
  let unread = ""
  child.stdio[4].setEncoding("utf8").on("data", chunk => {
    const messages = (unread + chunk).split("\0")
    unread = messages.pop()
    for (const message of messages.map(text => JSON.parse(text))) waiting[message.id]?.(message)
  })

  async function send(method, params, sessionId) {
    child.stdio[3].write(JSON.stringify({ id: waiting.length, method, params, sessionId }) + "\0")
    const { result, error } = await Promise.race([new Promise(resolve => waiting.push(resolve)), ended])
    if (!result) throw new Error(`${method}: ${error?.message ?? "Chromium has ended"}`)
    return result
  }

  async function close() {
    child.kill()
    await ended
    rmSync(profile, { recursive: true, force: true })
  }

  return { send, close }
}
