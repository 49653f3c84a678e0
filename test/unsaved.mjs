#!/usr/bin/env node
// Fails to save on the built page, in ways that a page test can't.
import assert from "node:assert/strict"
import { test } from "node:test"
import { withPage } from "./support/chromium.mjs"
import { click, texts, until } from "./support/controls.mjs"
import { earnCertificate, hurry, isStored, sign } from "./support/inspector.mjs"

test("a browser that blocks the site's data warns of each round and name, one warning at a time", () =>
  withPage([hurry, blockData], async tab => {
    const dismissWarning = async () => {
      await until(tab, () => document.querySelector("[role=alert]") !== null)
      assert.deepEqual(await texts(tab, "[role=alert] span"), ["Your changes couldn't be saved on this device. "])
      await click(tab, "Dismiss")
      await until(tab, () => document.querySelector("[role=alert]") === null)
    }

    for (const label of ["Begin inspection", "Mute"]) await click(tab, label)
    await dismissWarning()
    await click(tab, "Leave")
    await earnCertificate(tab)
    await dismissWarning()
    await sign(tab, "Bo")
    await dismissWarning()
  }))

test("a tab that's frozen while the file is shredded leaves its unsaved name in no store", () =>
  withPage([hurry], async (tab, openTab) => {
    await earnCertificate(tab)
    await sign(tab, "Ann")
    await until(tab, isStored, "Ann", true)
    await tab.run(fillStore)
    await sign(tab, "Anna")
    await until(tab, () => document.querySelector("[role=alert]") !== null)

    const other = await openTab()
    await tab.send("Page.setWebLifecycleState", { state: "frozen" })
    for (const label of ["Shred my file", "Shred it"]) await click(other, label)
    await until(other, isStored, "Ann", false)

    await tab.send("Page.setWebLifecycleState", { state: "active" })
    await tab.run(() => window.makeRoom())
    await until(tab, () => document.querySelector("[aria-label='Your name']").value === "")
    await sign(tab, "Annie")
    assert(await tab.run(isStored, "Ann", false))
  }))

// Runs in the page.
function fillStore() {
  const { put } = IDBObjectStore.prototype
  window.makeRoom = () => void (IDBObjectStore.prototype.put = put)
  IDBObjectStore.prototype.put = () => {
    throw new DOMException("The store is full.", "QuotaExceededError")
  }
}

// Runs in the page.
function blockData() {
  const refuse = () => {
    throw new DOMException("Access is denied.", "SecurityError")
  }

  indexedDB.open = refuse
  for (const name of ["localStorage", "sessionStorage"]) Object.defineProperty(window, name, { get: refuse })
}
