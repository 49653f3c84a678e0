#!/usr/bin/env node
// Fails to save on the built page, in ways that a page test can't.
import assert from "node:assert/strict"
import { test } from "node:test"
import { withPage } from "./support/chromium.mjs"
import { click, texts, until } from "./support/controls.mjs"
import { earnCertificate, hurry, sign } from "./support/inspector.mjs"

test("a browser that blocks the site's data warns of each round and name, one warning at a time", () =>
  withPage(`() => { (${hurry})(); (${blockData})() }`, async tab => {
    const dismissWarning = async () => {
      await until(tab, () => document.querySelector("[role=alert]") !== null)
      assert.deepEqual(await texts(tab, "[role=alert] span"), ["Your changes couldn't be saved on this device. "])
      await click(tab, "Dismiss")
      await until(tab, () => document.querySelector("[role=alert]") === null)
    }

    for (const label of ["Begin inspection", "Mute"]) await click(tab, label)
    await dismissWarning()
    await click(tab, "Leave")
    await earnCertificate(tab)
    await dismissWarning()
    await sign(tab, "Bo")
    await dismissWarning()
  }))

// Runs in the page.
function blockData() {
  const refuse = () => {
    throw new DOMException("Access is denied.", "SecurityError")
  }

  indexedDB.open = refuse
  for (const name of ["localStorage", "sessionStorage"]) Object.defineProperty(window, name, { get: refuse })
}
