#!/usr/bin/env node
// The commentary's mood shows in its type, which a page test can't read.
import assert from "node:assert/strict"
import { withTab } from "./support/chromium.mjs"

const calm = { isItalic: false, isBold: false }
const tense = { isItalic: true, isBold: false }
const frantic = { isItalic: true, isBold: true }

const moods = [
  [calm, "17:00 18:00 18:30 19:00 19:30 20:00 20:40 21:15 22:00 00:00"],
  [tense, "02:00 04:00 06:00"],
  [frantic, "12:00 15:30 18:00"],
  [calm, "18:30 19:00 19:15 19:30 19:45 20:30"],
].flatMap(([mood, clocks]) => clocks.split(" ").map(clock => ({ clock, ...mood })))

await withTab([], async tab => {
  await tab.resize(1280, 800)
  await tab.visit("/?pond=mirror&lily=real&heat=5")
  for (const [beat, mood] of moods.entries()) {
    await tab.skipTo(beat)
    const shown = await tab.run(() => ({
      clock: document.querySelector(".latest time").textContent,
      isItalic: getComputedStyle(document.querySelector(".latest h3 span")).fontStyle === "italic",
      isBold: getComputedStyle(document.querySelector(".latest .jacana span")).fontWeight >= 700,
    }))
    assert.deepEqual(shown, mood)
  }
})
