#!/usr/bin/env node
// What a page test can't do to the tab's history.
import assert from "node:assert/strict"
import { sleep, withTab } from "./support/chromium.mjs"

const [firstWave, dawn] = [3, 12]

await withTab([], async tab => {
  await tab.resize(390, 844)
  await tab.visit("/?lily=real")

  // Chromium ignores changes of address after 200 in ten seconds.
  await tab.run(async () => {
    const slider = document.querySelector("[aria-label=Heat]")
    for (const heat of [...Array(210).fill(5), 9]) {
      slider.value = slider.value == heat ? 6 : heat
      slider.dispatchEvent(new Event("input", { bubbles: true }))
      await null
    }
  })
  await sleep(1000)
  assert.equal(await tab.run(() => location.search), "?pond=mirror&lily=real&heat=9")

  // An address that differs only after its # is another entry for the same open page.
  await tab.skipTo(dawn)
  await tab.run(() => { location.hash = "other" })
  await tab.settle()
  await tab.skipTo(firstWave)
  await tab.resize(844, 390)
  for (const [step, hash, clock] of [[-1, "", "06:00"], [1, "#other", "19:00"]]) {
    await tab.run(step => history.go(step), step)
    await tab.until(hash => location.hash === hash, hash)
    await tab.settle()
    assert.equal(await tab.text(".clock"), clock)
  }

  // The page stays open, but Play still stops for someone who comes back.
  await tab.click(".transport button")
  assert.equal(await tab.text(".transport button"), "Pause")
  await tab.run(() => history.back())
  await tab.until(() => location.hash === "")
  await tab.settle()
  assert.deepEqual([await tab.text(".transport button"), await tab.text(".clock")], ["Play", "06:00"])

  // A link to the address that's already open.
  await tab.visit("/?lily=real")
  await tab.skipTo(dawn)
  await tab.navigate(() => tab.run(() => location.assign(location.href)))
  assert.equal(await tab.text(".clock"), "17:00")
})
