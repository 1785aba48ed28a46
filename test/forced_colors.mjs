#!/usr/bin/env node
// Looks at the built page in high-contrast themes, which a page test can't turn on.
import assert from "node:assert/strict"
import { spawn } from "node:child_process"
import { once } from "node:events"
import fs from "node:fs"
import http from "node:http"
import os from "node:os"
import path from "node:path"

const { SITE, CHROME_PATH = "chromium" } = process.env
const types = { ".html": "text/html", ".js": "text/javascript", ".css": "text/css" }

const server = http.createServer((request, response) => {
  const file = path.join(SITE, request.url === "/" ? "index.html" : request.url)
  response.setHeader("content-type", types[path.extname(file)] ?? "text/plain")
  response.end(fs.existsSync(file) ? fs.readFileSync(file) : "")
})
await once(server.listen(0, "127.0.0.1").unref(), "listening")
const address = `http://127.0.0.1:${server.address().port}`

const profile = fs.mkdtempSync(path.join(os.tmpdir(), "forced-colors-"))
const chromium = spawn(
  CHROME_PATH,
  ["--headless", "--no-sandbox", "--remote-debugging-pipe", `--user-data-dir=${profile}`],
  { stdio: ["ignore", "ignore", "ignore", "pipe", "pipe"], timeout: 120_000 },
)

// This speaks the DevTools protocol, whose messages each end with a zero byte.
const waiting = []
let unread = ""
let sessionId
chromium.stdio[4].on("data", bytes => {
  const messages = (unread + bytes).split("\0")
  unread = messages.pop()
  for (const message of messages.map(text => JSON.parse(text))) waiting[message.id]?.(message)
})

function send(method, params = {}) {
  return new Promise((resolve, reject) => {
    waiting.push(({ error, result }) => (error ? reject(Error(error.message)) : resolve(result)))
    const id = waiting.length - 1
    chromium.stdio[3].write(JSON.stringify({ id, method, params, sessionId }) + "\0")
  })
}

async function inPage(work, ...values) {
  const expression = `(${work})(...${JSON.stringify(values)})`
  const answer = await send("Runtime.evaluate", { expression, awaitPromise: true, returnByValue: true })
  assert.equal(answer.exceptionDetails, undefined)
  return answer.result.value
}

async function visit(page, selector) {
  await send("Page.navigate", { url: address + page })
  while (!(await inPage(it => document.querySelector(it) !== null, selector).catch(() => false))) {}
}

async function openGame(player, rival) {
  const tower = words => ({ floors: words.split(" ").map(word => ({ letters: [...Buffer.from(word)] })) })
  const town = { player: tower(player), rival: tower(rival), turn: "player" }

  // Any plain text at this address will do, to reach its storage with the page closed.
  await visit("/icon.svg", "pre")
  await inPage(game => {
    localStorage.clear()
    localStorage.game = JSON.stringify(game)
  }, { rival: "spire", seed: 1, town })
  await visit("/", ".keys")
}

// How much of each match is drawn in a color that stands out from the panel's, by 3 to 1 or more.
async function ink(selector) {
  const { data } = await send("Page.captureScreenshot")
  return inPage(async (selector, png) => {
    const picture = await createImageBitmap(new Blob([Uint8Array.from(atob(png), c => c.charCodeAt(0))]))
    const pen = new OffscreenCanvas(picture.width, picture.height).getContext("2d")
    pen.drawImage(picture, 0, 0)
    const brightness = ([r, g, b]) => ((0.2126 * r + 0.7152 * g + 0.0722 * b) / 255) ** 2.2 + 0.05
    const paper = brightness(getComputedStyle(document.querySelector(".panel")).backgroundColor.match(/\d+/g))
    return [...document.querySelectorAll(selector)].map(element => {
      const { x, y, width, height } = element.getBoundingClientRect()
      const pixels = pen.getImageData(...[x, y, width, height].map(it => Math.round(it * devicePixelRatio))).data
      let count = 0
      for (let at = 0; at < pixels.length; at += 4) {
        const ratio = brightness(pixels.subarray(at, at + 3)) / paper
        if (ratio >= 3 || ratio <= 1 / 3) count += 1
      }
      return count / devicePixelRatio ** 2
    })
  }, selector, data)
}

const faults = []

// Everything in each kind has to be much bolder than anything in the next, and the last has to show.
function expectBolder(what, kinds) {
  const isOrdered = kinds.every((kind, i) => Math.min(...kind) > 1.3 * Math.max(0, ...(kinds[i + 1] ?? [])))
  if (!isOrdered || kinds.some(kind => kind.length === 0)) faults.push(`${what} can't be told apart`)
}

async function lookAtKeysAndGauges(theme) {
  await openGame("CAMP CAMS", "HALL HELL")
  const key = async letter => ink(`.keys button:nth-child(${letter.charCodeAt(0) - 64})`)
  const unlit = [...(await key("Q")), ...(await key("X"))]
  expectBolder(`${theme}: P, Q and X, and A`, [await key("P"), unlit, await key("A")])
  for (const side of ["player", "rival"]) {
    const cells = await ink(`.${side} .gauge i`)
    assert.equal(cells.length, 23)
    expectBolder(`${theme}: the ${side}'s 2 floors and room for 21`, [cells.slice(0, 2), cells.slice(2)])
  }

  await inPage(() => document.querySelector(".lights input").click())
  const [p] = await key("P")
  if (p > 1.3 * unlit[0] || unlit[0] > 1.3 * p) faults.push(`${theme}: with the lights off, P isn't like Q`)
}

// These are all the states in the panel that have no words of their own, with the boldest first.
const states = {
  "the kinds of key": [".keys .lit", ".keys :not(.lit, .erase, [aria-disabled=true])[tabindex]", ".keys [aria-disabled=true]"],
  "built, free and lost floors": [".gauge .built", ".gauge .free", ".gauge i:not(.built, .free)"],
  "the scores of who has the turn and who hasn't": [".score.on-turn", ".score:not(.on-turn)"],
  "the next blank and the others": [".blank.next", ".blank:not(.next)"],
}

async function lookAtEveryState(theme) {
  await openGame("CAMP DAMP LAMP", "HALL HALT MALT")

  // With the words hidden, a wide letter or a long name can't pass for a state.
  await inPage(() => {
    for (const part of document.querySelectorAll(".score h2, .score p")) part.style.visibility = "hidden"
    for (const part of document.querySelectorAll(".blank, .keys button:not(.erase)")) part.textContent = "M"
  })
  for (const [what, selectors] of Object.entries(states)) {
    const kinds = []
    for (const selector of selectors) kinds.push(await ink(selector))
    expectBolder(`${theme}: ${what}`, kinds)
  }
}

try {
  const { targetId } = await send("Target.createTarget", { url: "about:blank" })
  sessionId = (await send("Target.attachToTarget", { targetId, flatten: true })).sessionId
  for (const scheme of ["light", "dark"]) {
    const media = { "forced-colors": "active", "prefers-color-scheme": scheme, "prefers-reduced-motion": "reduce" }
    await send("Emulation.setEmulatedMedia", { features: Object.entries(media).map(([name, value]) => ({ name, value })) })
    for (const [width, height] of [[1280, 800], [360, 553]]) {
      await send("Emulation.setDeviceMetricsOverride", { width, height, deviceScaleFactor: 2, mobile: false })
      await lookAtKeysAndGauges(`${scheme}, ${width} wide`)
      await lookAtEveryState(`${scheme}, ${width} wide`)
    }
  }
} finally {
  sessionId = undefined
  send("Browser.close")
  await once(chromium, "exit")
  server.close()
  fs.rmSync(profile, { recursive: true, force: true, maxRetries: 5 })
}

for (const fault of faults) console.error(fault)
process.exit(faults.length === 0 ? 0 : 1)
