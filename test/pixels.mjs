#!/usr/bin/env node
// Files each of the training's signs from a screenshot, as a player's eyes would. A page test can
// read a class name, but not the color or the shape that ends up on the screen.
import assert from "node:assert/strict"
import { execFileSync } from "node:child_process"
import { mkdirSync, readFileSync, readdirSync, rmSync } from "node:fs"
import { inflateSync } from "node:zlib"

const folder = "tmp/screenshots"
const devices = [
  { width: 1280, height: 800, isDark: false },
  { width: 360, height: 640, isDark: true },
]

const pictures = takePictures()
assert.equal(pictures.length, 12 * devices.length, "a sign wasn't photographed")
for (const name of pictures) {
  const [, rule, tray, ink, position, arrow] = name.match(
    /by-(\w+)-goes-(\w+)-\w+-in-(\w+)-ink-hanging-(\w+)-pointing-(\w+)/,
  )

  const blots = rule === "Ink" ? ["blue right", "red left"] : []
  const seen = look(readPng(`${folder}/${name}`))
  assert.deepEqual({ name, ...seen }, { name, ink, position, arrow, hasWord: true, blots })

  const trays = { Ink: seen.ink === "red" ? "left" : "right", Position: seen.position, Arrow: seen.arrow }
  assert.equal(trays[rule], tray, `${name} looks as if it belongs in the other tray`)
}

function takePictures() {
  const list = () => readdirSync(folder).filter(name => name.startsWith("pixels-"))
  mkdirSync(folder, { recursive: true })
  for (const name of list()) rmSync(`${folder}/${name}`)
  for (const { width, height, isDark } of devices) {
    const call = `photograph_training(${width}, ${height}, ${isDark})`
    execFileSync("stet", ["eval", "site/src/app.stet", "--for", "3m", call], { stdio: "inherit" })
  }

  return list()
}

// At the desk, only the sign and the trays' blots are red or blue. The sign is the higher, and its
// border leaves no row of it without ink.
function look(picture) {
  const inked = inkedPixels(picture)
  const gap = inked.findIndex((pixel, at) => at > 0 && pixel.y > inked[at - 1].y + 1)
  const sign = gap < 0 ? inked : inked.slice(0, gap)
  const sideOf = pixel => (pixel.x < picture.width / 2 ? "left" : "right")
  return {
    ink: distinct(sign.map(pixel => pixel.ink)).join(" and "),
    position: distinct(sign.map(sideOf)).join(" and "),
    arrow: direction(insideBorder(sign, 0.53, 0.93)),
    hasWord: insideBorder(sign, 0.07, 0.5).length > sign.length / 10,
    blots: distinct(inked.slice(sign.length).map(pixel => `${pixel.ink} ${sideOf(pixel)}`)),
  }
}

// The pixels that anyone would call red or blue, row by row.
function inkedPixels({ width, height, colorAt }) {
  const pixels = []
  for (let y = 0; y < height; y++) {
    for (let x = 0; x < width; x++) {
      const [red, green, blue] = colorAt(x, y)
      if (red > Math.max(green, blue) + 100) pixels.push({ x, y, ink: "red" })
      if (blue > Math.max(red, green) + 100) pixels.push({ x, y, ink: "blue" })
    }
  }

  return pixels
}

// A sign's ink between two fractions of its height, without its border.
function insideBorder(sign, from, to) {
  const across = fractionAlong(sign.map(pixel => pixel.x))
  const down = fractionAlong(sign.map(pixel => pixel.y))
  return sign.filter(({ x, y }) => across(x) > 0.05 && across(x) < 0.95 && down(y) > from && down(y) < to)
}

// An arrow is tallest at the end that has its head.
function direction(arrow) {
  const along = fractionAlong(arrow.map(pixel => pixel.x))
  const heightOf = isInHalf => distinct(arrow.filter(isInHalf).map(pixel => pixel.y)).length
  const left = heightOf(pixel => along(pixel.x) < 0.5)
  const right = heightOf(pixel => along(pixel.x) > 0.5)
  if (left > 1.5 * right) return "left"
  return right > 1.5 * left ? "right" : "neither way"
}

function fractionAlong(numbers) {
  const least = Math.min(...new Set(numbers))
  const most = Math.max(...new Set(numbers))
  return number => (number - least) / (most - least)
}

function distinct(values) {
  return [...new Set(values)].sort()
}

// Reads just the kind of PNG that Chromium writes: eight bits a channel, and not interlaced.
function readPng(path) {
  const file = readFileSync(path)
  const [width, height] = [file.readUInt32BE(16), file.readUInt32BE(20)]
  const channels = { 2: 3, 6: 4 }[file[25]]
  assert(file[24] === 8 && channels && file[28] === 0, `${path} is another kind of PNG`)

  const chunks = []
  for (let at = 8; at < file.length; at += 12 + file.readUInt32BE(at)) {
    const body = file.subarray(at + 8, at + 8 + file.readUInt32BE(at))
    if (file.toString("ascii", at + 4, at + 8) === "IDAT") chunks.push(body)
  }

  // A row's first byte says which guess the rest of its bytes are differences from.
  const bytes = inflateSync(Buffer.concat(chunks))
  const stride = 1 + width * channels
  for (let row = 0; row < bytes.length; row += stride) {
    for (let at = row + 1; at < row + stride; at++) {
      const hasLeft = at > row + channels
      const left = hasLeft ? bytes[at - channels] : 0
      const above = row > 0 ? bytes[at - stride] : 0
      const corner = hasLeft && row > 0 ? bytes[at - stride - channels] : 0
      bytes[at] += [0, left, above, (left + above) >> 1, paeth(left, above, corner)][bytes[row]]
    }
  }

  function colorAt(x, y) {
    const at = y * stride + 1 + x * channels
    return [bytes[at], bytes[at + 1], bytes[at + 2]]
  }

  return { width, height, colorAt }
}

function paeth(left, above, corner) {
  const distance = byte => Math.abs(left + above - corner - byte)
  if (distance(left) <= Math.min(distance(above), distance(corner))) return left
  return distance(above) <= distance(corner) ? above : corner
}
