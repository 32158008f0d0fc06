#!/usr/bin/env node
// Reads the page from its pixels in high contrast, which a page test can't turn on.
import assert from "node:assert/strict"
import { withTab } from "./support/chromium.mjs"

const [chill, fullTime] = [11, 21]

// Each pond and each lily, a played heat that wins, and a season's challenger and crowning.
const games = [
  "pond=mirror&lily=real&heat=5",
  "pond=frost&lily=padfield&heat=0",
  "pond=carnival&lily=inter&heat=10",
  "pond=whisper&lily=sporting&heat=3",
  "pond=gale&lily=dynamo&heat=7",
  "lily=real&season=5-8",
  "lily=inter&season=5-8-2-9-4",
]

// The least contrasts that WCAG allows.
const [forShapes, forText] = [3, 4.5]

// This runs in the page, and says what a picture of it shows.
async function readPicture(png, forShapes, forText) {
  const bitmap = await createImageBitmap(new Blob([Uint8Array.from(atob(png), c => c.charCodeAt(0))]))
  const pen = new OffscreenCanvas(bitmap.width, bitmap.height).getContext("2d", { willReadFrequently: true })
  pen.drawImage(bitmap, 0, 0)

  const linear = byte => byte <= 10 ? byte / 255 / 12.92 : ((byte / 255 + 0.055) / 1.055) ** 2.4
  const shades = ({ x, y, width = 1, height = 1 }) => {
    const { data } = pen.getImageData(x, y, width, height)
    return Array.from({ length: data.length / 4 }, (_, i) =>
      0.2126 * linear(data[4 * i]) + 0.7152 * linear(data[4 * i + 1]) + 0.0722 * linear(data[4 * i + 2]) + 0.05)
  }
  const contrast = (...areas) => Math.max(...areas.flatMap(shades)) / Math.min(...areas.flatMap(shades))
  const all = (selector, within = document) => [...within.querySelectorAll(selector)]
  const box = element => element.getBoundingClientRect()
  const isInked = area => contrast(area, { x: 1, y: 1 }) >= forShapes
  const standsOut = element => isInked({ x: box(element).x + 3, y: box(element).y + 3 })

  function isReadable(text) {
    const range = document.createRange()
    range.selectNodeContents(text)
    return box(range).width >= 1 && contrast(box(range)) >= forText
  }

  function look(block) {
    const { x, y, width, height } = box(block)
    if (isInked({ x: x + width / 2, y: y + height / 2 })) return "solid"
    return isInked({ x: x - 1, y: y + height / 2, width: 3 }) ? "hollow" : "unseen"
  }

  // The mosaic keeps its own colors, and the feed fades out its earlier calls.
  const texts = all("main *:not(svg *, .sr-only, article:not(.latest) *)")
    .flatMap(element => [...element.childNodes].filter(node => node.nodeType === Node.TEXT_NODE && node.data.trim()))
    .filter(text => box(text.parentNode).y >= 0 && box(text.parentNode).bottom <= innerHeight)

  return {
    texts: texts.length,
    unreadable: texts.filter(text => !isReadable(text)).map(text => text.data),
    chosen: all(".choice").filter(choice => box(choice).y > 0 && standsOut(choice))
      .map(choice => choice.querySelector("input").ariaLabel),
    columns: all(".option").map(column => ({
      score: isReadable(column.querySelector(".score")) ? Number(column.querySelector(".score").textContent) : "unreadable",
      solid: all(".block", column).filter(block => look(block) === "solid").length,
      hollow: all(".block", column).filter(block => look(block) === "hollow").length,
      isMarked: standsOut(column.querySelector(".setting")),
    })),
  }
}

await withTab([], async tab => {
  async function see() {
    await tab.run(() => document.getAnimations().forEach(animation => animation.finish()))
    const { data } = await tab.send("Page.captureScreenshot")
    return tab.run(readPicture, data, forShapes, forText)
  }

  // What's drawn has to be what a screen reader is told.
  async function expectDrawnAsSpoken(where) {
    const { texts, ...drawn } = await see()
    const spoken = await tab.run(() => ({
      unreadable: [],
      chosen: scrollY > 0 ? [] : [...document.querySelectorAll(":checked")].map(choice => choice.ariaLabel),
      columns: [...document.querySelectorAll(".option")].map(column => {
        const [, score, guests] = column.ariaLabel.match(/\d+/g).map(Number)
        return { score, solid: score, hollow: guests - score, isMarked: column.ariaCurrent === "true" }
      }),
    }))
    assert.ok(texts > 20)
    assert.deepEqual({ where, ...drawn }, { where, ...spoken })
  }

  async function showReport() {
    await tab.skipTo(fullTime)
    await tab.click("#booth > button")
    await tab.settle()
  }

  await tab.resize(1280, 800)
  for (const theme of ["dark", "light"]) {
    const features = [{ name: "forced-colors", value: "active" }, { name: "prefers-color-scheme", value: theme }]
    await tab.send("Emulation.setEmulatedMedia", { features })
    await tab.visit("/elsewhere")
    await tab.visit("/?pond=gale&lily=real&heat=8")
    const { chosen } = await see()
    await showReport()
    const { columns } = await see()
    const scores = [2, 3, 6, 7, 8, 6, 5, 3, 1, 0, 0]
    assert.deepEqual(
      {
        theme,
        chosen,
        scores: columns.map(column => column.score),
        solid: columns.map(column => column.solid),
        hollow: [columns[4].hollow, columns[8].hollow],
        marked: columns.flatMap((column, heat) => column.isMarked ? [heat] : []),
      },
      { theme, chosen: ["Gale Flats", "Real Victoria"], scores, solid: scores, hollow: [2, 12], marked: [8] },
    )

    for (const query of games) {
      await tab.visit(`/?${query}`)
      await tab.hover(".choice:has(:checked)")
      await expectDrawnAsSpoken(`${theme}, ${query}, opening screen`)
      await tab.skipTo(chill)
      await expectDrawnAsSpoken(`${theme}, ${query}, lock-in`)
      await showReport()
      if (!query.includes("season")) await tab.hover(".option[aria-current]")
      await expectDrawnAsSpoken(`${theme}, ${query}, match report`)
    }
  }
})
