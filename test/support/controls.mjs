// Reads and works the page in a tab from chromium.mjs.
import assert from "node:assert/strict"
import { setTimeout as sleep } from "node:timers/promises"

export function texts(tab, selector) {
  return tab.run(selector => [...document.querySelectorAll(selector)].map(match => match.textContent), selector)
}

// Waits for a function in the page to return something, and returns that.
export async function until(tab, find, ...values) {
  for (const deadline = Date.now() + 30_000; Date.now() < deadline; await sleep(5)) {
    const found = await tab.run(find, ...values)
    if (found) return found
  }

  assert.fail(`gave up waiting for ${find} ${values}`)
}

export function nextSign(tab) {
  return until(tab, () => document.querySelector(".desk .hung:not(:has(.stamp))") !== null)
}

// The middle of the control or picture whose name starts with these words.
function locate(tab, name) {
  return until(tab, name => {
    const controls = [...document.querySelectorAll("button, summary, [role=img]")]
    const control = controls.find(control => (control.ariaLabel ?? control.textContent).startsWith(name))
    control?.scrollIntoView({ block: "nearest", behavior: "instant" })
    const box = control?.getBoundingClientRect()
    return box && { x: box.x + box.width / 2, y: box.y + box.height / 2 }
  }, name)
}

// A press's `timestamp` says when it was made, in seconds since 1970. Without one, it's made now.
export async function click(tab, name, timestamp, button = "left") {
  const mouse = { ...(await locate(tab, name)), button, clickCount: 1 }
  await tab.send("Input.dispatchMouseEvent", { type: "mousePressed", ...mouse, timestamp })
  await tab.send("Input.dispatchMouseEvent", { type: "mouseReleased", ...mouse })
}

export async function tap(tab, name, timestamp) {
  const touchPoints = [await locate(tab, name)]
  await tab.send("Input.dispatchTouchEvent", { type: "touchStart", touchPoints, timestamp })
  await tab.send("Input.dispatchTouchEvent", { type: "touchEnd", touchPoints: [] })
}

export function focusTray(tab) {
  return tab.run(() => document.querySelector(".tray").focus())
}

export async function press(tab, key, timestamp) {
  const text = { Enter: "\r", " ": " " }[key]
  await tab.send("Input.dispatchKeyEvent", { type: "keyDown", key, text, timestamp })
  await tab.send("Input.dispatchKeyEvent", { type: "keyUp", key })
}
