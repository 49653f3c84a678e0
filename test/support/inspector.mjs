// Earns and signs certificates, and looks for them in the browser's stores.
import { setTimeout as sleep } from "node:timers/promises"
import { click, nextSign, press, until } from "./controls.mjs"

// Runs in the page, and cuts the waits between signs to a tenth.
export function hurry() {
  const { setTimeout } = window
  window.setTimeout = (call, ms) => setTimeout(call, ms / 10)
}

export async function earnCertificate(tab) {
  await click(tab, "Begin inspection")
  for (let at = 0; at < 75; at++) {
    if (at % 25 === 0) await click(tab, "Ready")
    await nextSign(tab)
    await sleep(160)
    await press(tab, (await tab.run(goesLeft)) ? "f" : "j")
  }

  await until(tab, () => document.querySelector(".bearer") !== null)
}

function goesLeft() {
  const rule = document.querySelector(".rule .placard").textContent
  const clue = { Ink: "red ink", Position: "hanging left", Arrow: "pointing left" }[rule]
  return document.querySelector(".desk .plate").ariaLabel.includes(clue)
}

export async function sign(tab, text) {
  await tab.run(() => document.querySelector("[aria-label='Your name']").select())
  await tab.send("Input.insertText", { text })
}

// Runs in the page, and checks whether any of the browser's stores has this text.
export async function isStored(text, isExpected) {
  const result = request => new Promise(resolve => (request.onsuccess = () => resolve(request.result)))
  const has = async value => {
    if (value instanceof Blob || value instanceof ArrayBuffer || ArrayBuffer.isView(value)) {
      return has(await new Blob([value]).text())
    }

    if (typeof value === "string") return value.includes(text)
    return (await Promise.all(Object.values(value ?? {}).map(has))).includes(true)
  }

  const stores = [localStorage, sessionStorage]
  for (const { name } of await indexedDB.databases()) {
    const database = await result(indexedDB.open(name))
    for (const store of database.objectStoreNames) {
      stores.push(await result(database.transaction(store).objectStore(store).getAll()))
    }

    database.close()
  }

  return (await has(stores)) === isExpected
}
