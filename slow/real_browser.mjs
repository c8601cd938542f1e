#!/usr/bin/env node
// What the page tests can only imitate: a real glide, a real pinch and a real change of tab. It runs
// in real time, on the built site: `stet build && slow/real_browser.mjs`. Any arguments go to Chromium.
import assert from "node:assert/strict"
import { spawn } from "node:child_process"
import { once } from "node:events"
import { existsSync, mkdtempSync, readFileSync, rmSync } from "node:fs"
import { createServer } from "node:http"
import { tmpdir } from "node:os"
import { extname, join } from "node:path"
import { after, test } from "node:test"
import { setTimeout as sleep } from "node:timers/promises"

const types = { ".html": "text/html", ".js": "text/javascript", ".css": "text/css" }
const server = createServer(({ url }, reply) => {
  const file = join(process.env.SITE ?? "site/tmp/site", url == "/" ? "index.html" : url)
  if (!existsSync(file)) return reply.writeHead(404).end()
  reply.writeHead(200, { "content-type": types[extname(file)] ?? "" }).end(readFileSync(file))
}).listen(0, "127.0.0.1")
await once(server, "listening")

const profile = mkdtempSync(join(tmpdir(), "essay-"))
const chromium = spawn(
  process.env.CHROME_PATH ?? "chromium",
  ["--headless", "--remote-debugging-pipe", `--user-data-dir=${profile}`, ...process.argv.slice(2)],
  { stdio: ["ignore", "ignore", "pipe", "pipe", "pipe"], timeout: 600_000 },
)

let complaints = ""
chromium.stderr.setEncoding("utf8").on("data", text => complaints += text)

// Without Chromium no request is ever answered, so the tests would wait for good.
function giveUp(reason) {
  console.error(`${complaints}Chromium didn't start, or stopped early: ${reason}.`)
  console.error("Set CHROME_PATH if it isn't on the PATH as chromium. As root, pass --no-sandbox.")
  rmSync(profile, { recursive: true, maxRetries: 5 })
  process.exit(1)
}

const giveUpOnClose = (code, signal) => giveUp(`it ended with ${signal ?? `code ${code}`}`)
chromium.on("error", error => giveUp(error.message)).on("close", giveUpOnClose)

// A pipe breaks when Chromium goes, which is reported above with its reason.
for (const pipe of chromium.stdio.slice(3)) pipe.on("error", () => {})

const waiting = []
let unread = ""
chromium.stdio[4].setEncoding("utf8").on("data", text => {
  const messages = (unread + text).split("\0")
  unread = messages.pop()
  for (const message of messages.map(it => JSON.parse(it))) waiting[message.id - 1]?.(message)
})

function send(method, params, sessionId) {
  return new Promise((resolve, reject) => {
    const id = waiting.push(({ error, result }) => error ? reject(Error(error.message)) : resolve(result))
    chromium.stdio[3].write(JSON.stringify({ id, method, params, sessionId }) + "\0")
  })
}

after(async () => {
  chromium.off("close", giveUpOnClose)
  send("Browser.close")
  await once(chromium, "exit")
  server.close()
  rmSync(profile, { recursive: true, maxRetries: 5 })
})

async function openTab(width, height, mobile) {
  const target = await send("Target.createTarget", { url: "about:blank" })
  const { sessionId } = await send("Target.attachToTarget", { ...target, flatten: true })
  const tell = (method, params) => send(method, params, sessionId)
  await tell("Emulation.setDeviceMetricsOverride", { width, height, mobile, deviceScaleFactor: 1 })
  await tell("Emulation.setTouchEmulationEnabled", { enabled: mobile })
  await tell("Page.navigate", { url: `http://127.0.0.1:${server.address().port}/` })
  await sleep(1000)

  const run = async expression => (await tell("Runtime.evaluate", { expression, returnByValue: true })).result.value
  const box = selector => run(`document.querySelector(\`${selector}\`).getBoundingClientRect().toJSON()`)
  const touch = (type, points, timestamp) =>
    tell("Input.dispatchTouchEvent", { type, touchPoints: points, timestamp })

  return {
    tell, run, box, touch,
    text: selector => run(`document.querySelector("${selector}").textContent`),
    saved: () => run("JSON.stringify(sessionStorage)"),

    async bring(selector, top) {
      await run(`scrollBy(0, ${(await box(selector)).y - top})`)
      await sleep(1000)
      return box(selector)
    },

    async click({ x, y }, clickCount = 1) {
      for (const type of ["mousePressed", "mouseReleased"]) {
        await tell("Input.dispatchMouseEvent", { type, x, y, button: "left", clickCount })
      }
    },

    async tap(point, heldFor) {
      await touch("touchStart", [point])
      await sleep(heldFor)
      await touch("touchEnd", [])
    },

    // This glides for about 100 pixels.
    async flick() {
      const start = Date.now() / 1000
      await touch("touchStart", [{ x: 8, y: 800 }], start)
      for (let i = 1; i <= 6; i++) await touch("touchMove", [{ x: 8, y: 800 - 12 * i }], start + 0.016 * i)
      await touch("touchEnd", [], start + 0.112)
    },

    async leaveAndReturn() {
      const other = await send("Target.createTarget", { url: "about:blank" })
      for (const shown of [other, target]) {
        await send("Target.activateTarget", shown)
        await sleep(500)
      }
    },
  }
}

const within = (box, across = 0.5) => ({ x: box.x + box.width * across, y: box.y + box.height / 2 })
const premium = '[aria-label="Your premium"]'

test("coming back from another tab brings up no chart and no tooltip", async () => {
  const tab = await openTab(1280, 800, false)
  for (const control of ["#step-bands .segmented button", premium, "#guess-5", "#house-5"]) {
    await tab.run(`document.querySelector('${control}').focus({ focusVisible: true })`)
    await tab.bring("#step-review", 0)
    const before = await tab.run("document.body.innerText")
    assert.match(before, /Your book in year 2/)
    for (let visit = 0; visit < 2; visit++) {
      await tab.leaveAndReturn()
      assert.equal(await tab.run("document.body.innerText"), before, control)
    }
  }
})

test("a touch that stops a glide changes nothing, and the same touch at rest does", async () => {
  for (const [passage, top, control] of [
    [premium, 800, premium],
    [premium, 800, ".plot"],
    ["#step-guess", 500, "#house-10"],
    ["#guess-20", 800, "#guess-20"],
    ["#step-bands", 500, ".plot"],
    ["#step-bands", 500, ".cut button"],
    ['[aria-label="Discount"]', 800, '[aria-label="Discount"]'],
  ]) {
    const tab = await openTab(390, 844, true)
    for (const [after, heldFor] of [[50, 80], [200, 20], [50, 900]]) {
      await tab.bring(passage, top)
      await tab.flick()
      await sleep(after)
      await tab.tap(within(await tab.box(control), 0.65), heldFor)
      await sleep(1000)
      assert.equal(await tab.saved(), "{}", control)
    }

    await tab.tap(within(await tab.box(control), 0.65), 80)
    await sleep(200)
    assert.notEqual(await tab.saved(), "{}", control)
  }
})

test("two fingers scroll and zoom from a slider and from the chart's handles", async () => {
  for (const [passage, control] of [[premium, premium], [premium, ".price"], ["#step-bands h2", ".grip"]]) {
    for (const spread of [false, true]) {
      const tab = await openTab(390, 844, true)
      await tab.bring(passage, 650)
      const { x, y } = within(await tab.box(control), 0.75)
      const [scrolled, before] = [await tab.run("scrollY"), await tab.text(".text")]
      const fingers = by => [{ id: 0, x, y: y - by }, { id: 1, x, y: y + 100 + (spread ? by : -by) }]
      await tab.touch("touchStart", fingers(0))
      for (let by = 10; by <= 60; by += 10) await tab.touch("touchMove", fingers(by))
      await tab.touch("touchEnd", [])
      await sleep(500)
      assert.ok(await tab.run(spread ? "visualViewport.scale > 1" : `scrollY > ${scrolled}`), control)
      assert.equal(await tab.text(".text"), before, control)
    }
  }
})

test("stopping a glide across a zoomed page changes nothing", async () => {
  const tab = await openTab(390, 844, true)
  await tab.bring("#step-bands", 500)
  await tab.tell("Emulation.setPageScaleFactor", { pageScaleFactor: 2 })
  await sleep(1000)
  await tab.flick()
  await sleep(50)
  await tab.tap({ x: 150, y: 150 }, 80)
  await sleep(1000)
  assert.equal(await tab.saved(), "{}")
  await tab.tap({ x: 150, y: 150 }, 80)
  await sleep(200)
  assert.notEqual(await tab.saved(), "{}")
})

test("both halves of a double click add a boundary", async () => {
  const tab = await openTab(1280, 800, false)
  await tab.click(within(await tab.bring("#step-bands summary", 400)))
  const point = within(await tab.bring("#step-bands details button", 600))
  for (const count of [1, 2, 3]) await tab.click(point, count)
  assert.deepEqual(await tab.run("JSON.parse(sessionStorage.design).bands.cuts"), [6, 12, 24, 36, 42])
})
