// Opens a built site in Chromium, for what a page test can't set, such as the browser's font size.
import { spawn } from "node:child_process"
import { once } from "node:events"
import { mkdtemp, readFile, rm } from "node:fs/promises"
import { createServer } from "node:http"
import { tmpdir } from "node:os"
import { extname, join } from "node:path"

const types = { ".html": "text/html", ".css": "text/css", ".js": "text/javascript" }

async function serve(site) {
  const server = createServer(async (request, response) => {
    const path = request.url.split("?")[0].replace(/\/$/, "/index.html")
    const body = await readFile(join(site, path)).catch(() => null)
    response.writeHead(body ? 200 : 404, { "content-type": types[extname(path)] ?? "image/svg+xml" })
    response.end(body)
  })

  await once(server.listen(0, "127.0.0.1"), "listening")
  return server
}

// Returns a function that sends a command of the DevTools protocol, and waits for its answer.
function connect(chromium) {
  const waiting = []
  let unread = ""
  chromium.stdio[4].setEncoding("utf8").on("data", text => {
    const messages = (unread + text).split("\0")
    unread = messages.pop()
    for (const message of messages.map(each => JSON.parse(each))) waiting[message.id]?.(message)
  })

  return async (method, params, sessionId) => {
    const { result, error } = await new Promise(answer => {
      const id = waiting.push(answer) - 1
      chromium.stdio[3].write(JSON.stringify({ id, method, params, sessionId }) + "\0")
    })

    if (error) throw new Error(`${method}: ${error.message}`)
    return result
  }
}

export async function withTab(site, font, use) {
  const server = await serve(site)
  const origin = `http://127.0.0.1:${server.address().port}`
  const profile = await mkdtemp(join(tmpdir(), "seven-leagues-"))

  // Chromium's sandbox won't start in a container, and this opens only the project's own page.
  const flags = ["--headless", "--no-sandbox", "--disable-gpu", "--remote-debugging-pipe"]
  const chromium = spawn(
    process.env.CHROME_PATH ?? "chromium",
    [...flags, `--user-data-dir=${profile}`, `--blink-settings=defaultFontSize=${font}`],
    { stdio: ["ignore", "ignore", "ignore", "pipe", "pipe"] },
  )

  const exited = once(chromium, "exit")
  const command = connect(chromium)
  const { targetId } = await command("Target.createTarget", { url: "about:blank" })
  const { sessionId } = await command("Target.attachToTarget", { targetId, flatten: true })
  const tab = {
    send: (method, params) => command(method, params, sessionId),

    // Calls a function in the page.
    async run(code, ...values) {
      const { result, exceptionDetails } = await tab.send("Runtime.evaluate", {
        expression: `(${code})(...${JSON.stringify(values)})`,
        awaitPromise: true,
        returnByValue: true,
      })

      if (exceptionDetails) throw new Error(result.description)
      return result.value
    },

    async resize(width, height) {
      const metrics = { width, height, deviceScaleFactor: 1, mobile: false }
      await tab.send("Emulation.setDeviceMetricsOverride", metrics)
    },

    // Nothing is stored as the page opens.
    async visit(address) {
      await tab.send("Storage.clearDataForOrigin", { origin, storageTypes: "local_storage" })
      await tab.send("Page.navigate", { url: origin + address })
      await tab.run(async () => {
        while (!document.querySelector("main")) await new Promise(requestAnimationFrame)
      })
    },
  }

  try {
    await use(tab)
  } finally {
    command("Browser.close")
    await exited
    server.close()
    await rm(profile, { recursive: true, maxRetries: 10 })
  }
}
