#!/usr/bin/env node
// Signs a certificate on the built page, for what a page test can't see: text that's hidden below
// a field's edge, and all that the browser has stored.
import assert from "node:assert/strict"
import { test } from "node:test"
import { setTimeout as sleep } from "node:timers/promises"
import { withPage } from "./support/chromium.mjs"
import { click, nextSign, press, until } from "./support/controls.mjs"

test("all of any name shows on the certificate, on every screen and on paper", () =>
  withPage(hurry, async tab => {
    await earnCertificate(tab)
    const names = ["Ministry Night Shift, West Wing", "W".repeat(32), "省".repeat(32), "WWWWWWWWW ".repeat(3), "Jo"]
    for (const name of names) {
      await sign(tab, name)
      for (const [width, media] of [[320, "screen"], [390, "screen"], [1280, "screen"], [710, "print"]]) {
        await tab.send("Emulation.setDeviceMetricsOverride", { width, height: 640, deviceScaleFactor: 1, mobile: false })
        await tab.send("Emulation.setEmulatedMedia", { media })
        assert.deepEqual({ width, ...(await tab.run(nameField)) }, { width, name, hiddenWidth: 0, hiddenHeight: 0 })
      }
    }
  }))

test("a name that's typed quickly outlasts a reload, and shredding leaves it nowhere in the browser", () =>
  withPage(hurry, async tab => {
    await earnCertificate(tab)
    await sign(tab, "N")
    for (const text of "orth Wing") await tab.send("Input.insertText", { text })
    await until(tab, isStored, "North Wing", true)
    await tab.send("Page.reload")
    await until(tab, () => document.querySelector(".personnel .name")?.textContent === "North Wing")
    await click(tab, "Shred my file")
    await click(tab, "Shred it")
    await until(tab, isStored, "Nor", false)
  }))

// Runs in the page, and checks whether any of the browser's stores has this text.
async function isStored(text, isExpected) {
  const result = request => new Promise(resolve => (request.onsuccess = () => resolve(request.result)))
  const has = async value => {
    if (value instanceof Blob || value instanceof ArrayBuffer || ArrayBuffer.isView(value)) {
      return has(await new Blob([value]).text())
    }

    if (typeof value === "string") return value.includes(text)
    return (await Promise.all(Object.values(value ?? {}).map(has))).includes(true)
  }

  const stores = [localStorage, sessionStorage]
  for (const { name } of await indexedDB.databases()) {
    const database = await result(indexedDB.open(name))
    for (const store of database.objectStoreNames) {
      stores.push(await result(database.transaction(store).objectStore(store).getAll()))
    }

    database.close()
  }

  return (await has(stores)) === isExpected
}

// Runs in the page, and gives the name and how many of its pixels are out of view.
function nameField() {
  const field = document.querySelector("[aria-label='Your name']")
  return {
    name: field.value,
    hiddenWidth: field.scrollWidth - field.clientWidth,
    hiddenHeight: field.scrollHeight - field.clientHeight,
  }
}

// Runs in the page, and cuts the waits between signs to a tenth.
function hurry() {
  const { setTimeout } = window
  window.setTimeout = (call, ms) => setTimeout(call, ms / 10)
}

async function earnCertificate(tab) {
  await click(tab, "Begin inspection")
  for (let at = 0; at < 75; at++) {
    if (at % 25 === 0) await click(tab, "Ready")
    await nextSign(tab)
    await sleep(160)
    await press(tab, (await tab.run(goesLeft)) ? "f" : "j")
  }

  await until(tab, () => document.querySelector(".bearer") !== null)
}

function goesLeft() {
  const rule = document.querySelector(".rule .placard").textContent
  const clue = { Ink: "red ink", Position: "hanging left", Arrow: "pointing left" }[rule]
  return document.querySelector(".desk .plate").ariaLabel.includes(clue)
}

async function sign(tab, text) {
  await tab.run(() => document.querySelector("[aria-label='Your name']").select())
  await tab.send("Input.insertText", { text })
}
