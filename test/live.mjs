#!/usr/bin/env node
// Plays the built page on a real clock, for what a page test can't do: there, every press arrives
// the moment that it's made, and the browser refuses very little.
import assert from "node:assert/strict"
import { test } from "node:test"
import { setTimeout as sleep } from "node:timers/promises"
import { withPage } from "./support/chromium.mjs"
import { click, focusTray, nextSign, press, tap, texts, until } from "./support/controls.mjs"
import { earnCertificate, hurry } from "./support/inspector.mjs"

// Each of these files a sign, by a press that was made at `timestamp`. They're taken in turn, so a
// key comes after Ready, after a tray and after the scenery have been clicked.
const ways = [
  (tab, timestamp) => press(tab, "ArrowLeft", timestamp),
  (tab, timestamp) => click(tab, "File right", timestamp),
  (tab, timestamp) => press(tab, "j", timestamp),
  (tab, timestamp) => tap(tab, "File left", timestamp),
  (tab, timestamp) => focusTray(tab).then(() => press(tab, "Enter", timestamp)),
  (tab, timestamp) => focusTray(tab).then(() => press(tab, " ", timestamp)),
  (tab, timestamp) => click(tab, "The supervisor").then(() => press(tab, "f", timestamp)),
]

test("an answer is timed from its sign's frame to its press, however late the page hears of it", () =>
  withPage([hurry, keepTime], async tab => {
    await click(tab, "Begin inspection")
    for (let at = 0; at < 75; at++) {
      if (at % 25 === 0) await click(tab, "Ready")
      await nextSign(tab)
      const timestamp = Date.now() / 1000 + 0.01
      await sleep(60)
      await ways[at % ways.length](tab, timestamp)
    }

    await until(tab, () => document.querySelector(".ledger") !== null)
    assert.deepEqual(await ledgerTimes(tab), await tab.run(() => window.times))
  }))

test("a file that the browser won't open isn't passed off as empty, or as shredded", () =>
  withPage([refuseFiles], async tab => {
    const isOwnedUp = () => document.querySelector(".personnel")?.textContent.includes("won’t open")
    await until(tab, isOwnedUp)
    await click(tab, "Shred my file")
    await click(tab, "Shred it")
    await until(tab, () => document.querySelector("dialog[open]") === null)
    assert(await tab.run(isOwnedUp))
  }))

test("an answer counts even if the browser refuses to make a sound", () =>
  withPage([refuseSound], async tab => {
    await startTraining(tab)
    await press(tab, "f")
    assert.deepEqual(await texts(tab, ".tally, #notices [role=alert]"), ["1 / 12"])
  }))

test("a right answer thumps, a wrong one buzzes, and a muted one is silent", () =>
  withPage([listen], async tab => {
    // The first three signs go left, right and left.
    await startTraining(tab)
    await press(tab, "f")
    await nextSign(tab)
    await press(tab, "f")
    await nextSign(tab)
    await click(tab, "Mute")
    await press(tab, "f")
    assert.deepEqual(await texts(tab, ".tally"), ["3 / 12"])
    assert.deepEqual(await tab.run(() => window.tones), ["triangle", "sawtooth"])
  }))

test("a refiled sign thumps, and a press that was made before the mistake refiles nothing", () =>
  withPage([listen], async tab => {
    await startTraining(tab)
    const before = Date.now() / 1000 + 0.01
    await sleep(60)
    await press(tab, "j")
    await press(tab, "j")
    await press(tab, "f", before)
    assert.deepEqual(await texts(tab, ".stamp"), ["Misfiled"])
    await press(tab, "f")
    await press(tab, "f")
    assert.deepEqual(await tab.run(() => window.tones), ["sawtooth", "triangle"])
  }))

test("a page that's hidden is paused, even if it keeps the focus", () =>
  withPage([], async tab => {
    await startTraining(tab)
    await tab.run(() => {
      Object.defineProperties(document, { hidden: { value: true }, visibilityState: { value: "hidden" } })
      document.dispatchEvent(new Event("visibilitychange", { bubbles: true }))
    })

    await until(tab, () => document.querySelector(".interval h2")?.textContent === "Paused")
  }))

test("only the left mouse button files a sign", () =>
  withPage([], async tab => {
    await startTraining(tab)
    for (const button of ["right", "middle"]) {
      await click(tab, "File left", undefined, button)
      assert.deepEqual(await texts(tab, ".tally, .stamp"), ["0 / 12"])
    }

    await click(tab, "File left")
    assert.deepEqual(await texts(tab, ".tally"), ["1 / 12"])
  }))

test("Copy result says so if the browser refuses, and Print asks the browser once", () =>
  withPage([hurry], async tab => {
    await earnCertificate(tab)
    await tab.run(refuseCopying)
    await click(tab, "Copy result")
    await until(tab, () => document.body.textContent.includes("This browser wouldn’t copy it."))

    await tab.run(countPrintouts)
    await click(tab, "Print")
    await until(tab, () => window.printouts > 0)
    await sleep(200)
    assert.equal(await tab.run(() => window.printouts), 1)
  }))

// Runs in the page, and notes each tone that has a path to the speakers.
function listen() {
  const { connect } = AudioNode.prototype
  const { start } = OscillatorNode.prototype
  const isHeard = node => node instanceof AudioDestinationNode || (node.next && isHeard(node.next))
  window.tones = []
  AudioNode.prototype.connect = function (next) {
    this.next = next
    return connect.call(this, next)
  }

  OscillatorNode.prototype.start = function (time) {
    if (isHeard(this)) window.tones.push(this.type)
    start.call(this, time)
  }
}

function refuseSound() {
  window.AudioContext = function () {
    throw new DOMException("There's no audio device.", "NotSupportedError")
  }
}

function refuseFiles() {
  indexedDB.open = () => {
    throw new DOMException("The disk is busy.", "UnknownError")
  }
}

function refuseCopying() {
  const refuse = () => Promise.reject(new DOMException("Write permission denied.", "NotAllowedError"))
  Object.assign(navigator.clipboard, { write: refuse, writeText: refuse })
  document.execCommand = () => false
}

function countPrintouts() {
  window.printouts = 0
  window.print = () => void window.printouts++
}

// Runs in the page, as a second stopwatch.
function keepTime() {
  window.times = []

  // An element's first size is reported in the frame that first draws it.
  let sign, shownAt
  const layout = new ResizeObserver(() => {
    shownAt = document.timeline.currentTime
    layout.disconnect()
  })

  new MutationObserver(() => {
    const hung = document.querySelector(".desk .hung")
    if (hung && hung !== sign) layout.observe(hung)
    sign = hung
  }).observe(document, { subtree: true, childList: true })

  function stop(event) {
    if (!event.isTrusted || shownAt === undefined) return
    if (event.type === "pointerdown" && !event.target.closest(".tray")) return
    window.times.push(Math.round(event.timeStamp) - Math.round(shownAt))
    shownAt = undefined
  }

  for (const name of ["keydown", "pointerdown"]) window.addEventListener(name, stop, true)
}

async function startTraining(tab) {
  await click(tab, "Start with training")
  await click(tab, "Ready")
  await nextSign(tab)
}

async function ledgerTimes(tab) {
  await click(tab, "See all 75 signs")
  const cells = []
  for (const page of [1, 2, 3]) {
    await click(tab, `Page ${page}`)
    cells.push(...(await texts(tab, ".ledger tbody td:nth-child(7)")))
  }

  return cells.map(cell => parseInt(cell))
}
