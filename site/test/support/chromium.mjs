// Opens a built site in Chromium, with recorder.js in place of its loudspeaker and its frames.
import { spawn } from "node:child_process"
import { EventEmitter, once } from "node:events"
import { mkdtemp, readFile, rm } from "node:fs/promises"
import { createServer } from "node:http"
import { tmpdir } from "node:os"
import { extname, join } from "node:path"

const types = { ".html": "text/html", ".js": "text/javascript", ".css": "text/css" }

// Runs `session` in the page, so it can use nothing but the `recorder` that it's given. The
// recording has room for this many seconds. Returns what `session` returns.
export function record(site, seconds, session) {
  return visit(site, seconds, page => page.run(session))
}

// Gives `use` the open page, whose `run` is like `record`, and whose `send` takes any of the
// DevTools protocol's commands.
export async function visit(site, seconds, use) {
  const server = await serve(site)
  const profile = await mkdtemp(join(tmpdir(), "almost-asleep-"))
  const chromium = start(profile)
  try {
    const { targetId } = await chromium.send("Target.createTarget", { url: "about:blank" })
    const { sessionId } = await chromium.send("Target.attachToTarget", { targetId, flatten: true })
    const send = (method, params) => chromium.send(method, params, sessionId)

    const recorder = await readFile(new URL("recorder.js", import.meta.url), "utf8")
    await send("Page.enable")
    await send("Page.addScriptToEvaluateOnNewDocument", {
      source: `{ ${recorder}\nwindow.recorder = install(${seconds}) }`,
    })
    const loaded = chromium.next("Page.loadEventFired")
    await send("Page.navigate", { url: `http://127.0.0.1:${server.address().port}/` })
    await loaded

    async function run(session, argument = null) {
      const { result, exceptionDetails } = await send("Runtime.evaluate", {
        expression: `recorder.ready().then(() => (${session})(recorder, ${JSON.stringify(argument)}))`,
        awaitPromise: true,
        returnByValue: true,
      })
      if (exceptionDetails) throw new Error(result.description)
      return result.value
    }

    return await use({ run, send })
  } finally {
    await chromium.close()
    server.close()
    await rm(profile, { recursive: true, force: true, maxRetries: 5 })
  }
}

async function serve(site) {
  const server = createServer(async (request, response) => {
    const { pathname } = new URL(request.url, "http://127.0.0.1")
    const file = join(site, pathname === "/" ? "index.html" : pathname)
    const body = await readFile(file).catch(() => null)
    response.writeHead(body ? 200 : 404, { "content-type": types[extname(file)] ?? "text/plain" })
    response.end(body)
  })
  await once(server.listen(0, "127.0.0.1"), "listening")
  return server
}

// Chromium takes commands on file 3 and answers on file 4, as JSON that ends in a zero byte. It
// quits when file 3 closes, so it can't outlive this script.
function start(profile) {
  const flags = ["--headless", "--remote-debugging-pipe", `--user-data-dir=${profile}`]
  flags.push("--disable-background-networking", "--disable-dev-shm-usage")

  // Its sandbox refuses to run as root.
  if (process.getuid?.() === 0) flags.push("--no-sandbox")
  const child = spawn(process.env.CHROME_PATH ?? "chromium", flags, {
    stdio: ["ignore", "ignore", "ignore", "pipe", "pipe"],
  })

  // A reply is known by its command's id, and an event by its name.
  const messages = new EventEmitter()
  let unread = "", lastId = 0
  child.stdio[4].setEncoding("utf8").on("data", text => {
    const parts = (unread + text).split("\0")
    unread = parts.pop()
    for (const message of parts.map(part => JSON.parse(part))) {
      messages.emit(`${message.id ?? message.method}`, message)
    }
  })

  const exit = once(child, "exit")
  const crash = exit.then(([code]) => [{ error: { message: `Chromium quit with code ${code}` } }])
  async function next(name) {
    const [{ result, error }] = await Promise.race([once(messages, name), crash])
    if (error) throw new Error(error.message)
    return result
  }

  return {
    next,
    send(method, params, sessionId) {
      child.stdio[3].write(`${JSON.stringify({ id: ++lastId, method, params, sessionId })}\0`)
      return next(`${lastId}`)
    },
    async close() {
      child.stdio[3].end()
      await exit
    },
  }
}
