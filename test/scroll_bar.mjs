#!/usr/bin/env node
// Any way of scrolling takes over from Play. A page test's browser has no scroll bar, and doesn't
// scroll smoothly.
import assert from "node:assert/strict"
import { withTab } from "./support/chromium.mjs"

const [width, height] = [1300, 900]
const barMiddle = width - 7
const [up, down] = [-1, 1]
const midnight = 9

await withTab(["--enable-smooth-scrolling"], async tab => {
  const scrollBy = pixels => tab.run(pixels => {
    window.takenAt = scrollY
    scrollBy(0, pixels)
  }, pixels)

  // On a busy machine, Play's last move can reach the browser after the press. This makes one do so.
  async function clickLate(y) {
    await tab.run(() => addEventListener("pointerdown", () => scrollBy(0, 1), { capture: true, once: true }))
    await tab.clickAt(barMiddle, y, 100)
  }

  // Each has its name, how often to try it, the way that it goes and the least that it may go.
  const means = [
    ["the up arrow", 12, up, 20, () => tab.clickAt(barMiddle, 7, 100)],
    ["the down arrow", 12, down, 20, () => tab.clickAt(barMiddle, height - 7, 100)],
    ["a flick of the up arrow", 3, up, 20, () => tab.clickAt(barMiddle, 7)],
    ["a flick of the down arrow", 3, down, 20, () => tab.clickAt(barMiddle, height - 7)],
    ["the up arrow on a busy machine", 3, up, 20, () => clickLate(7)],
    ["the down arrow on a busy machine", 3, down, 20, () => clickLate(height - 7)],

    // On a busy machine these may be cut short, so they only have to stop Play.
    ["the track above the thumb", 2, up, -Infinity, () => tab.clickAt(barMiddle, 100)],
    ["the track below the thumb", 2, down, -Infinity, () => tab.clickAt(barMiddle, height - 100)],

    // These stand for whatever scrolls with no event of its own, such as a screen reader.
    ["a pixel up", 2, up, 1, () => scrollBy(-1)],
    ["a pixel down", 2, down, 1, () => scrollBy(1)],
  ]

  await tab.resize(width, height)
  await tab.visit("/?pond=mirror&lily=real&heat=5")
  await tab.run(() => addEventListener("pointerdown", () => { window.takenAt = scrollY }, true))

  const faults = []
  for (const [name, tries, way, least, scroll] of means) {
    for (let attempt = 0; attempt < tries; attempt++) {
      await tab.skipTo(midnight)
      const top = await tab.run(() => scrollY)
      await tab.click(".transport button")
      await tab.until(top => scrollY > top, top)
      const before = await tab.run(() => scrollY)
      await scroll()
      await tab.settle()

      // On a slow machine the page hears of a press late, when Play has gone a little further.
      const moved = await tab.run(() => scrollY) - (way === down ? before : await tab.run(() => takenAt))
      if (await tab.text(".transport button") !== "Play") faults.push(`Play went on after ${name}`)
      else if (moved * way < least) faults.push(`${name} moved the page ${moved} pixels`)
    }
  }

  assert.deepEqual(faults, [])
})
