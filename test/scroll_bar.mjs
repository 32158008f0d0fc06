#!/usr/bin/env node
// A page test's browser has no scroll bar, and doesn't scroll smoothly.
import assert from "node:assert/strict"
import { withTab } from "./support/chromium.mjs"

const [width, height] = [1300, 900]
const barMiddle = width - 7
const midnight = 9

async function startPlaying(tab) {
  await tab.skipTo(midnight)
  const top = await tab.run(() => scrollY)
  await tab.click(".transport button")
  await tab.until(top => scrollY > top, top)
}

await withTab(["--enable-smooth-scrolling"], async tab => {
  await tab.resize(width, height)
  await tab.visit("/?pond=mirror&lily=real&heat=5")
  await tab.run(() => addEventListener("pointerdown", () => { window.pressedAt = scrollY }, true))

  for (const [arrow, y, way] of [["up", 7, -1], ["down", height - 7, 1]]) {
    for (let attempt = 0; attempt < 12; attempt++) {
      await startPlaying(tab)
      await tab.clickAt(barMiddle, y, 100)
      assert.equal(await tab.text(".transport button"), "Play", `the ${arrow} arrow didn't stop Play`)
      await tab.settle()
      const moved = await tab.run(() => scrollY - pressedAt)
      assert.ok(moved * way >= 20, `the ${arrow} arrow moved the page ${moved} pixels`)
    }
  }
})
