#!/usr/bin/env node
// Signs a certificate on the built page, for what a page test can't see: text that's hidden below
// a field's edge, and all that the browser has stored.
import assert from "node:assert/strict"
import { test } from "node:test"
import { withPage } from "./support/chromium.mjs"
import { click, until } from "./support/controls.mjs"
import { earnCertificate, hurry, isStored, sign } from "./support/inspector.mjs"

test("all of any name shows on the certificate, on every screen and on paper", () =>
  withPage([hurry], async tab => {
    await earnCertificate(tab)
    const names = ["Ministry Night Shift, West Wing", "W".repeat(32), "省".repeat(32), "WWWWWWWWW ".repeat(3), "Jo"]
    for (const name of names) {
      await sign(tab, name)
      for (const [width, media] of [[320, "screen"], [390, "screen"], [1280, "screen"], [710, "print"]]) {
        await tab.send("Emulation.setDeviceMetricsOverride", { width, height: 640, deviceScaleFactor: 1, mobile: false })
        await tab.send("Emulation.setEmulatedMedia", { media })
        assert.deepEqual({ width, ...(await tab.run(nameField)) }, { width, name, hiddenWidth: 0, hiddenHeight: 0 })
      }
    }
  }))

test("a name that's typed quickly outlasts a reload, and shredding leaves it nowhere in the browser", () =>
  withPage([hurry], async tab => {
    await earnCertificate(tab)
    await sign(tab, "N")
    for (const text of "orth Wing") await tab.send("Input.insertText", { text })
    await until(tab, isStored, "North Wing", true)
    await tab.send("Page.reload")
    await until(tab, () => document.querySelector(".personnel .name")?.textContent === "North Wing")
    await click(tab, "Shred my file")
    await click(tab, "Shred it")
    await until(tab, isStored, "Nor", false)
  }))

// Runs in the page, and gives the name and how many of its pixels are out of view.
function nameField() {
  const field = document.querySelector("[aria-label='Your name']")
  return {
    name: field.value,
    hiddenWidth: field.scrollWidth - field.clientWidth,
    hiddenHeight: field.scrollHeight - field.clientHeight,
  }
}
