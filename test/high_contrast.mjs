#!/usr/bin/env node
// A page test can't force colors, so this reads the pixels of a real Chromium that does.
import assert from "node:assert/strict"
import { withChromium } from "./browser/chromium.mjs"

const eggColors = ["f7f1e1", "ffa38c", "ffe066", "a9e08a", "bda9ff", "ffadd9"]
const irisLastDrop = 4 * 5 + 4

// The pixels of each element that matches, row by row, as [red, green, blue].
async function pictures(page, selector) {
  await page.rest()
  const { data } = await page.send("Page.captureScreenshot")
  return page.run(async (png, it) => {
    const screen = await createImageBitmap(new Blob([Uint8Array.from(atob(png), c => c.charCodeAt(0))]))
    const pen = new OffscreenCanvas(screen.width, screen.height).getContext("2d")
    pen.drawImage(screen, 0, 0)
    return [...document.querySelectorAll(it)].map(element => {
      const { x, y, width, height } = element.getBoundingClientRect()
      const bytes = pen.getImageData(...[x, y, width, height].map(Math.round)).data
      return Array.from({ length: bytes.length / 4 }, (_, i) => [...bytes.slice(4 * i, 4 * i + 3)])
    })
  }, data, selector)
}

// Two pictures look alike unless 15 pixels differ widely in lightness. Hue doesn't count.
const lightness = ([red, green, blue]) => 0.3 * red + 0.6 * green + 0.1 * blue
const lookAlike = (first, second) =>
  first.filter((pixel, i) => Math.abs(lightness(pixel) - lightness(second[i])) > 100).length < 15

const shows = (picture, color) =>
  picture.filter(pixel => Buffer.from(pixel).toString("hex") === color).length >= 30

// The colors that the page gives as keys to the canvas, which keeps its own.
const keys = [[".name i", eggColors], [".due", ["ffc261"]], ["dialog .traced, dialog .doomed", ["a5ec62", "ffc261"]]]

await withChromium(async open => {
  const page = await open(1000)
  const failures = []
  for (const scheme of ["light", "dark"]) {
    await page.send("Emulation.setEmulatedMedia", {
      features: [
        { name: "forced-colors", value: "active" },
        { name: "prefers-color-scheme", value: scheme },
        { name: "prefers-reduced-motion", value: "reduce" },
      ],
    })
    await page.run(() => localStorage.clear())
    await page.load()
    await page.type("torch")
    await page.press("Enter")

    // Iris would lose her last drop by PAR, then has lost it, and then would gain it by BOLERO.
    const marks = {}
    for (const [mark, step] of [
      ["losing", () => page.type("par")],
      ["empty", () => page.press("Enter")],
      ["gaining", () => page.type("bolero")],
    ]) {
      await step()
      const drops = await pictures(page, ".drops i")
      marks.full ??= drops[0]
      marks[mark] = drops[irisLastDrop]
      const notFull = [...drops.keys()].filter(i => !lookAlike(drops[i], marks.full))
      if (notFull.join() !== `${irisLastDrop}`) failures.push(`${scheme}: the ${mark} drop doesn't stand out`)
    }

    for (const first in marks) {
      for (const second in marks) {
        if (first < second && lookAlike(marks[first], marks[second])) {
          failures.push(`${scheme}: ${first} and ${second} drops look alike`)
        }
      }
    }

    for (const [selector, colors] of keys) {
      if (selector.startsWith("dialog")) await page.clickAt(await page.middleOf(".buttons button"))
      const swatches = await pictures(page, selector)
      if (!colors.every((color, i) => shows(swatches[i], color))) failures.push(`${scheme}: ${selector} lost a color`)
    }
  }

  assert.deepEqual(failures, [])
})
