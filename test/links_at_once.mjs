#!/usr/bin/env node
// Opens four links in the same moment, on the built site. Page tests take one step at a time, so
// only this has tabs that really race for the browser's storage, or storage that's really full.
import assert from "node:assert/strict"
import { spawn, spawnSync } from "node:child_process"
import { once } from "node:events"
import { mkdtempSync, readFileSync, rmSync, writeFileSync } from "node:fs"
import { createServer } from "node:http"
import { tmpdir } from "node:os"
import { extname, join } from "node:path"
import { setTimeout as sleep } from "node:timers/promises"

const { SITE, SKIP_FILE, CHROME_PATH = "chromium" } = process.env
const rounds = 4
const types = { ".js": "text/javascript", ".css": "text/css", ".html": "text/html" }

if (spawnSync(CHROME_PATH, ["--version"]).error) {
  writeFileSync(SKIP_FILE, "Chromium wasn't found.")
  process.exit(0)
}

const server = createServer((request, response) => {
  const path = new URL(request.url, "http://site").pathname.replace(/\/$/, "/index.html")
  try {
    const body = readFileSync(join(SITE, path))
    response.writeHead(200, { "content-type": types[extname(path)] ?? "text/plain" }).end(body)
  } catch {
    response.writeHead(404).end()
  }
}).listen(0, "127.0.0.1")
await once(server, "listening")

// Chromium takes its commands on pipe 3 and answers on pipe 4, each ended by a zero byte.
const profile = mkdtempSync(join(tmpdir(), "bench-"))
const flags = ["--headless", "--no-sandbox", "--remote-debugging-pipe", `--user-data-dir=${profile}`]
const browser = spawn(CHROME_PATH, flags, { stdio: ["ignore", "ignore", "ignore", "pipe", "pipe"] })
const waiting = []
let unread = ""
browser.stdio[4].setEncoding("utf8").on("data", text => {
  const messages = (unread + text).split("\0")
  unread = messages.pop()
  for (const { id, result } of messages.map(it => JSON.parse(it))) waiting[id]?.(result)
})

function send(method, params = {}, sessionId) {
  return new Promise(resolve => {
    const id = waiting.push(resolve) - 1
    browser.stdio[3].write(JSON.stringify({ id, method, params, sessionId }) + "\0")
  })
}

async function newTab(browserContextId) {
  const { targetId } = await send("Target.createTarget", { url: "about:blank", browserContextId })
  return (await send("Target.attachToTarget", { targetId, flatten: true })).sessionId
}

// Waits until the page gives this expression a value that isn't false.
async function valueOf(tab, expression) {
  for (let tries = 0; tries < 600; tries++) {
    const value = (await send("Runtime.evaluate", { expression, returnByValue: true }, tab))?.result.value
    if (value) return value
    await sleep(50)
  }

  throw new Error(`never true: ${expression}`)
}

async function openLink(tab, event) {
  const recipe = encodeURIComponent(`length 30\nkeys: ${event}`)
  await send("Page.navigate", { url: `http://127.0.0.1:${server.address().port}/?bench=${recipe}` }, tab)
  await valueOf(tab, `location.port && !location.search && !!document.querySelector(".movable")`)
}

// The event of the bench that a reload opens, and that of each other one in the menu.
async function keptAfterReload(tab) {
  await valueOf(tab, "window.isOld = true")
  await send("Page.reload", {}, tab)
  await valueOf(tab, `!window.isOld && !!document.querySelector(".movable")`)
  await valueOf(tab, `document.querySelector(".toolbar [aria-haspopup]").click(), true`)
  return valueOf(tab, `document.querySelector(".benches") &&
    [...document.querySelectorAll(".movable, .benches small")].map(it => it.textContent.trim().split("@")[0]).sort()`)
}

try {
  for (let round = 0; round < rounds; round++) {
    const { browserContextId } = await send("Target.createBrowserContext")
    await openLink(await newTab(browserContextId), "saved@0")
    const tabs = await Promise.all([1, 2, 3, 4].map(() => newTab(browserContextId)))
    await Promise.all(tabs.map((tab, at) => openLink(tab, `key${at + 1}@${at + 1}`)))
    await sleep(500)
    for (const tab of tabs) {
      assert.deepEqual(await keptAfterReload(tab), ["key1", "key2", "key3", "key4", "saved"])
    }

    await send("Target.disposeBrowserContext", { browserContextId })
  }

  // Deleting is how a person makes room, so it has to work at the browser's real limit.
  const tab = await newTab()
  for (const event of ["one@1", "two@2", "three@3"]) await openLink(tab, event)
  await valueOf(tab, `for (let size = 1 << 23, filler = ""; size > 0; size >>= 1) {
    try { localStorage.filler = filler + "x".repeat(size); filler = localStorage.filler } catch {}
  } true`)
  assert.deepEqual(await keptAfterReload(tab), ["one", "three", "two"])
  await valueOf(tab, `document.querySelector(".benches .delete").click(), true`)
  assert.deepEqual(await keptAfterReload(tab), ["one", "three"])
} finally {
  send("Browser.close")
  await once(browser, "exit")
  server.close()
  rmSync(profile, { recursive: true, force: true, maxRetries: 5 })
}
