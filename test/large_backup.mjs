#!/usr/bin/env node
// Times the download and the restore of a large backup in Chromium, by the real clock. However its
// trays and flocks are named, each has to take about as long as it does with one flock.
import { spawn } from "node:child_process"
import { existsSync, mkdtempSync, readFileSync, readdirSync, rmSync, writeFileSync } from "node:fs"
import { createServer } from "node:http"
import { tmpdir } from "node:os"
import { extname, join } from "node:path"
import { setTimeout as sleep } from "node:timers/promises"

const trays = 3000
const flock = number => `เป็ดปักกิ่ง รุ่นที่ ${number}`

// `flock_of` gives each tray's flock, and `rows` is how many trays each row of Flocks should have.
const logs = [
  { title: "one flock", flock_of: () => flock(1) },
  { title: "30 flocks in turn", flock_of: i => flock(1 + Math.floor(i / 100)), rows: 100 },
  { title: "12 flocks, 4 at a time", flock_of: i => flock(4 * Math.floor(i / 1000) + (i % 4)) },
  { title: "a flock for each tray", flock_of: flock },
  { title: "1,000 trays that still have eggs", flock_of: () => flock(1), unhatched: 1000 },
]

// The trays are set 12 a week, and each has three candlings, a transfer and a hatch.
function text_of({ flock_of, unhatched = 0 }) {
  const batches = Array.from({ length: trays }, (_, i) => {
    const day = age => new Date(Date.UTC(2020, 0, 1 + 7 * Math.floor(i / 12) + age)).toJSON().slice(0, 10)
    const weight = (eggs, age) => 500 + Math.round(eggs * 70 * (1 - age / 200))
    const checks = [7, 14, 25].map((age, done) => ({
      date: day(age),
      before: weight(100 - 2 * done, age),
      removed: { infertile: 0, dead: 2, cracked: 0 },
      after: weight(98 - 2 * done, age),
      is_candled: true,
    }))

    const setting = { date: day(0), eggs: 100, tare: 500, weight: 7500 }
    const hatch = i < trays - unhatched ? { date: day(28), ducklings: 80 } : undefined
    const tray = { setting, checks, transfer: day(25), hatch }
    return { id: i + 2, label: { name: `ถาดที่ ${i}`, flock: flock_of(i), incubator: 1 }, tray }
  })

  const program = {
    target: 12.5, tolerance: 0.8, weigh_every: 3, candling_days: [7, 14, 25], transfer_day: 25, hatch_day: 28,
  }
  const incubators = [{ id: 1, name: "Left", humidity: 55 }]
  return JSON.stringify({ program, incubators, batches, is_sample: false, next_id: trays + 2 })
}

const folder = mkdtempSync(join(tmpdir(), "large-backup-"))
const types = { ".js": "text/javascript", ".css": "text/css", ".svg": "image/svg+xml", ".html": "text/html" }
const server = createServer((request, response) => {
  const asked = join(process.env.SITE, new URL(request.url, "http://localhost").pathname)
  const file = extname(asked) && existsSync(asked) ? asked : join(process.env.SITE, "index.html")
  response.writeHead(200, { "content-type": types[extname(file)] ?? "text/plain" }).end(readFileSync(file))
})
await new Promise(done => server.listen(0, "127.0.0.1", done))

const chromium = spawn(
  process.env.CHROME_PATH ?? "chromium",
  ["--headless", "--no-sandbox", "--remote-debugging-pipe", `--user-data-dir=${folder}/profile`],
  { stdio: ["ignore", "ignore", "ignore", "pipe", "pipe"] },
)

// Chromium's protocol has one JSON message to each zero byte.
const waiting = new Map()
let unread = "", sent = 0
chromium.stdio[4].setEncoding("utf8").on("data", text => {
  const messages = (unread + text).split("\0")
  unread = messages.pop()
  for (const reply of messages.map(message => JSON.parse(message))) waiting.get(reply.id)?.(reply)
})

async function send(method, params = {}, sessionId) {
  chromium.stdio[3].write(`${JSON.stringify({ id: ++sent, method, params, sessionId })}\0`)
  const reply = await new Promise(done => waiting.set(sent, done))
  if (reply.error) throw new Error(`${method}: ${reply.error.message}`)
  return reply.result
}

// Opens Settings in a browser that has never seen the page.
async function fresh_browser(downloadPath) {
  const { browserContextId } = await send("Target.createBrowserContext")
  await send("Browser.setDownloadBehavior", { behavior: "allow", browserContextId, downloadPath })
  const url = `http://127.0.0.1:${server.address().port}/settings`
  const { targetId } = await send("Target.createTarget", { url, browserContextId })
  const { sessionId } = await send("Target.attachToTarget", { targetId, flatten: true })

  const run = async (expression, returnByValue = true) =>
    (await send("Runtime.evaluate", { expression, returnByValue }, sessionId)).result
  const until = async expression => {
    while ((await run(`Boolean(${expression})`)).value !== true) await sleep(20)
  }
  const control = label =>
    `[...document.querySelectorAll("a, button")].find(it => it.textContent.trim() == "${label}")`

  return {
    until,
    value: async expression => (await run(expression)).value,
    close: () => send("Target.disposeBrowserContext", { browserContextId }),
    async press(label) {
      await until(control(label))
      await run(`${control(label)}.click()`)
    },
    async choose(file) {
      await until(`document.querySelector("input[type=file]")`)
      const { objectId } = await run(`document.querySelector("input[type=file]")`, false)
      await send("DOM.setFileInputFiles", { files: [file], objectId }, sessionId)
    },
  }
}

async function time(work) {
  const start = performance.now()
  await work()
  return Math.round(performance.now() - start)
}

async function measure(log) {
  const [file, downloads, text] = [join(folder, "backup.json"), mkdtempSync(join(folder, "saved-")), text_of(log)]
  writeFileSync(file, text)
  const page = await fresh_browser(downloads)
  await page.until(`document.querySelector("h1")`)
  const restore = await time(async () => {
    await page.choose(file)
    await page.press("Restore")
    await page.until(`document.body.textContent.includes("Restored the backup.")`)
  })

  const download = await time(() => page.press("Download a backup"))
  while (!readdirSync(downloads).some(name => name.endsWith(".json"))) await sleep(20)
  const labels_in = text => JSON.stringify(JSON.parse(text).batches.map(batch => batch.label))
  if (labels_in(readFileSync(join(downloads, readdirSync(downloads)[0]), "utf8")) != labels_in(text)) {
    throw new Error(`${log.title}: the download has other trays than were restored`)
  }

  if (log.rows) {
    await page.press("Flocks")
    await page.until(`document.querySelector("tbody tr")`)

    // The table has two pages.
    const shown = `[...document.querySelectorAll("tbody tr")].map(row => row.cells[1].textContent).join()`
    const first = await page.value(shown)
    await page.value(`document.querySelector("button[aria-label^=Next]").click()`)
    await page.until(`${shown} != "${first}"`)
    const counts = `${first},${await page.value(shown)}`
    if (counts != Array(trays / log.rows).fill(log.rows).join()) throw new Error(`Flocks has ${counts}`)
  }

  await page.close()
  console.log(`${log.title}: restored in ${restore} ms, and downloaded in ${download} ms`)
  return { restore, download }
}

// The allowance is for a busy machine. A freeze takes tens of times as long.
async function compare() {
  const usual = await measure(logs[0])
  for (const log of logs.slice(1)) {
    const found = await measure(log)
    for (const step of ["restore", "download"]) {
      if (found[step] <= 4 * usual[step] + 1000) continue
      console.error(`${log.title}: the ${step} is too slow`)
      process.exitCode = 1
    }
  }
}

try {
  const limit = sleep(240_000, null, { ref: false }).then(() => Promise.reject(new Error("timed out")))
  await Promise.race([compare(), limit])
} catch (error) {
  console.error(error.message)
  process.exitCode = 1
}

chromium.kill()
await new Promise(done => chromium.on("close", done))
rmSync(folder, { recursive: true, force: true, maxRetries: 5 })
process.exit()
