#!/usr/bin/env node
// The game can be played on any screen from 240 by 427 up, with a font of up to 24 px.
import assert from "node:assert/strict"
import { setTimeout } from "node:timers/promises"
import { withTab } from "./support/chromium.mjs"

// These are real screens' sizes, and those on each side of where the layout changes.
const widths = [240, 288, 320, 360, 390, 428, 482, 568, 640, 722, 833, 1024, 1280]
const heights = [427, 448, 454, 480, 481, 600, 640, 720, 721, 800, 1000]

// This runs in the page.
async function findFaults() {
  const box = selector => document.querySelector(selector).getBoundingClientRect()
  const isInside = (inner, outer) =>
    inner.left >= outer.left && inner.right <= outer.right &&
    inner.top >= outer.top && inner.bottom <= outer.bottom

  const faults = []
  document.querySelector(".stage").scrollIntoView()
  for (let frame = 0; frame < 3; frame++) await new Promise(requestAnimationFrame)
  const [map, circle, fit, ring] = [".stage", ".orbit", ".fit", ".stepping-ring circle"].map(box)
  if (map.height < 200) faults.push(`the map is ${map.height} px high`)
  if (!isInside(circle, map) || !isInside(circle, new DOMRect(0, 0, innerWidth, innerHeight))) {
    faults.push("the circle is cut off")
  }

  const radius = circle.width / 2
  if (radius < 50) faults.push(`the circle is ${circle.width} px across`)
  if (fit.width && Math.hypot(fit.x - circle.x - radius, fit.y - circle.y - radius) < radius - 1) {
    faults.push("the button covers the circle")
  }

  const address = new DOMRect(ring.x + ring.width / 2, ring.y + ring.height / 2)
  const isInSight = isInside(address, map) && !isInside(address, fit)
  const isSignposted = document.querySelector(".signpost") != null &&
    [".signpost svg", ".signpost span"].every(part => isInside(box(part), map))
  if (isInSight == isSignposted) faults.push(`a signpost is ${isInSight ? "needless" : "missing"}`)

  for (const button of document.querySelectorAll("button")) {
    if (!button.checkVisibility()) continue
    button.scrollIntoView({ block: "center", inline: "center" })
    const { x, y, width, height } = button.getBoundingClientRect()
    const isHit = down => button.contains(document.elementFromPoint(x + width / 2, y + down))
    if (![height / 2 - 12, height / 2 + 12].every(isHit)) faults.push(`can't reach ${button.textContent}`)
  }

  return faults
}

// Choosing a letter scrolls the bag to it, as a delivery does.
async function doKeysMoveTheMap(tab) {
  await tab.run(() => document.querySelector(".stage").scrollIntoView())
  const before = await tab.run(() => scrollY)
  for (const [key, windowsVirtualKeyCode, text] of [["ArrowRight", 39, ""], [" ", 32, " "]]) {
    for (const type of ["keyDown", "keyUp"]) {
      await tab.send("Input.dispatchKeyEvent", { type, key, windowsVirtualKeyCode, text })
    }
  }

  await setTimeout(300)
  return before != await tab.run(() => scrollY)
}

const faults = []
for (const font of [16, 20, 24]) {
  await withTab(process.env.SITE, font, async tab => {
    const features = [{ name: "prefers-reduced-motion", value: "reduce" }]
    await tab.send("Emulation.setEmulatedMedia", { features })
    for (const address of ["/?country=1", "/?country=1&bag=special"]) {
      const report = (width, height, fault) =>
        faults.push(`${address} at ${width} by ${height}, with a font of ${font} px: ${fault}`)

      await tab.resize(240, 427)
      await tab.visit(address)
      await setTimeout(300)
      const foot = await tab.run(() =>
        document.querySelector(".orbit").getBoundingClientRect().bottom)
      if (foot > 427) report(240, 427, "it opens with the map out of sight")
      assert.equal(await tab.run(() => getComputedStyle(document.body).fontSize), `${font}px`)
      for (const width of widths) {
        for (const height of heights) {
          await tab.resize(width, height)
          for (const fault of await tab.run(findFaults)) report(width, height, fault)
        }
      }

      for (const [width, height] of [[240, 427], [360, 640], [640, 427]]) {
        await tab.resize(width, height)
        if (await doKeysMoveTheMap(tab)) report(width, height, "a key scrolls the page")
      }
    }
  })
}

console.log([...faults, `${faults.length} faults`].join("\n"))
process.exitCode = faults.length == 0 ? 0 : 1
