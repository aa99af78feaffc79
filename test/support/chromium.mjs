// Drives Chromium against the built server, for what a scene's tab can't be set up to do.
import { execFileSync, spawn } from "node:child_process"
import { once } from "node:events"
import { mkdtempSync, openSync, rmSync, writeFileSync } from "node:fs"
import { tmpdir } from "node:os"
import { join } from "node:path"
import { setTimeout as sleep } from "node:timers/promises"
import { fileURLToPath } from "node:url"
import { inflateSync } from "node:zlib"

export function expect(holds, complaint) {
  if (holds) return
  console.error(complaint)
  process.exitCode = 1
}

export const cell = (row, column) => `[aria-label="Row ${row}, column ${column}"]`

// Signs in as the admin, founds a club of one, and begins a new print.
export async function openDesigner(tab) {
  await tab.type("[name=email]", "admin@example.com")
  await tab.type("[name=password]", "a-password")
  await tab.click("form button", "Sign in")
  await tab.type(".clubs input", "Night Owls")
  await tab.click("button", "Found a club")
  await tab.click("a", "New print")
}

export async function until(what, condition) {
  for (const start = Date.now(); Date.now() - start < 60_000; await sleep(50)) {
    const found = await condition().catch(() => false)
    if (found) return found
  }
  throw new Error(`gave up waiting for ${what}`)
}

// Runs `visit` with a tab at the sign-in form. The script is skipped if there's no Chromium.
export async function withTab(visit) {
  const lock = fileURLToPath(new URL("lock.sh", import.meta.url))
  execFileSync("sh", [lock, "--shared"], { stdio: [openSync(lock), "inherit", "inherit"] })

  const folder = mkdtempSync(join(tmpdir(), "one-block-"))
  const admin = { ADMIN_EMAIL: "admin@example.com", ADMIN_PASSWORD: "a-password" }
  const env = { ...process.env, ...admin, DATA: join(folder, "data") }
  const server = spawn(process.env.PROGRAM, { env, stdio: "ignore" })

  // It only opens our own page, and its sandbox can't start in most containers.
  const flags = ["--headless", "--no-sandbox", "--remote-debugging-pipe", "--hide-scrollbars"]
  const browser = spawn(
    process.env.CHROME_PATH ?? "chromium",
    [...flags, "--force-color-profile=srgb", `--user-data-dir=${join(folder, "profile")}`],
    { stdio: ["ignore", "ignore", "ignore", "pipe", "pipe"] },
  )
  const ended = Promise.allSettled([once(server, "exit"), once(browser, "exit")])
  try {
    if (browser.pid === undefined) return writeFileSync(process.env.SKIP_FILE, "needs Chromium")
    await until("the server", async () => (await fetch(`${process.env.URL}/healthz`)).ok)
    await visit(await openTab(connect(browser)))
  } finally {
    for (const child of [server, browser]) child.kill()
    await ended
    rmSync(folder, { recursive: true, force: true, maxRetries: 10 })
  }
}

function connect(browser) {
  const waiting = new Map()
  let count = 0, unread = ""
  browser.stdio[4].setEncoding("utf8").on("data", text => {
    const messages = (unread + text).split("\0")
    unread = messages.pop()
    for (const reply of messages.map(it => JSON.parse(it))) waiting.get(reply.id)?.(reply)
  })

  return (method, params, sessionId) => new Promise((resolve, reject) => {
    const timer = setTimeout(() => reject(new Error(`no answer to ${method}`)), 60_000)
    waiting.set(++count, ({ result, error }) => {
      clearTimeout(timer)
      error ? reject(new Error(error.message)) : resolve(result)
    })
    browser.stdio[3].write(JSON.stringify({ id: count, method, params, sessionId }) + "\0")
  })
}

async function openTab(call) {
  const { targetId } = await call("Target.createTarget", { url: process.env.URL })
  const { sessionId } = await call("Target.attachToTarget", { targetId, flatten: true })
  const send = (method, params) => call(method, params, sessionId)
  await send("Emulation.setFocusEmulationEnabled", { enabled: true })

  // It's tall enough that no screen scrolls.
  const size = { width: 1280, height: 1800, deviceScaleFactor: 1, mobile: false }
  await send("Emulation.setDeviceMetricsOverride", size)

  // Calls a function in the page.
  async function run(code, ...values) {
    const expression = `(${code})(...${JSON.stringify(values)})`
    const reply = await send("Runtime.evaluate", { expression, returnByValue: true, awaitPromise: true })
    if (reply.exceptionDetails) throw new Error(reply.exceptionDetails.exception.description)
    return reply.result.value
  }

  // Waits for the first visible match that has this label or text, and gives its box.
  const find = (selector, name = "") => until(`${selector} ${name}`, () => run((selector, name) => {
    const match = [...document.querySelectorAll(selector)].find(it =>
      it.checkVisibility() && (it.ariaLabel ?? it.textContent).includes(name))
    return match?.getBoundingClientRect().toJSON()
  }, selector, name))

  const mouse = (type, { x, y, width, height }) => send("Input.dispatchMouseEvent", {
    type, x: x + width / 2, y: y + height / 2, button: "left", clickCount: 1,
  })

  async function click(selector, name) {
    await sleep(750)  // The page drops a press on a control that has only just come or moved.
    const box = await find(selector, name)
    await mouse("mousePressed", box)
    await mouse("mouseReleased", box)
    await send("Input.dispatchMouseEvent", { type: "mouseMoved", x: 0, y: 0 })
  }

  async function drag(from, to) {
    await sleep(750)
    await mouse("mousePressed", await find(from))
    await mouse("mouseMoved", await find(to))
    await mouse("mouseReleased", await find(to))
  }

  async function type(selector, text) {
    await click(selector)
    await send("Input.insertText", { text })
  }

  async function press(key, windowsVirtualKeyCode) {
    for (const type of ["rawKeyDown", "keyUp"]) {
      await send("Input.dispatchKeyEvent", { type, key, code: key, windowsVirtualKeyCode })
    }
  }

  async function screenshot() {
    await run(async () => {
      await new Promise(requestAnimationFrame)
      for (const animation of document.getAnimations()) animation.finish()
    })
    return decode(Buffer.from((await send("Page.captureScreenshot")).data, "base64"))
  }

  return { send, run, find, click, drag, type, press, screenshot }
}

// Reads one of Chromium's PNGs. `at` gives a pixel's red, green and blue.
function decode(png) {
  const width = png.readUInt32BE(16), depth = png[25] === 6 ? 4 : 3, parts = []
  for (let at = 8; at < png.length; at += png.readUInt32BE(at) + 12) {
    const [kind, size] = [png.toString("latin1", at + 4, at + 8), png.readUInt32BE(at)]
    if (kind === "IDAT") parts.push(png.subarray(at + 8, at + 8 + size))
  }

  // Each row begins with how its bytes were predicted from those to the left and above.
  const bytes = inflateSync(Buffer.concat(parts)), stride = width * depth + 1
  for (let row = 0; row < bytes.length; row += stride) {
    for (let at = row + 1; at < row + stride; at++) {
      const [left, corner] = at - row > depth ? [bytes[at - depth], bytes[at - stride - depth] ?? 0] : [0, 0]
      const above = bytes[at - stride] ?? 0, guess = left + above - corner
      const nearer = (a, b) => Math.abs(guess - b) < Math.abs(guess - a) ? b : a
      bytes[at] += [0, left, above, (left + above) >> 1, nearer(nearer(left, above), corner)][bytes[row]]
    }
  }

  const start = (x, y) => Math.floor(y) * stride + 1 + Math.floor(x) * depth
  return { png, at: (x, y) => [...bytes.subarray(start(x, y), start(x, y) + 3)] }
}
