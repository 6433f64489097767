#!/usr/bin/env node
// A real window hears of another's save some time later, and may handle a click first. The tabs of
// a page test don't, so this uses two windows of a real Chromium.
import assert from "node:assert/strict"
import { setTimeout as sleep } from "node:timers/promises"
import { until, withChromium } from "./browser/chromium.mjs"

const control = 2

const nineteenWords = {
  nest_number: 2,
  traces: [
    [17, 20, 25, 11, 4, 35, 24], [24, 41, 43, 47, 6, 46, 48], [22, 21, 44, 45, 48, 46, 47],
    [48, 46, 47, 18, 49, 51, 50, 30], [43, 27, 45, 57, 60, 62, 61, 42], [18, 26, 27, 13, 0, 7],
    [49, 58, 51, 50, 40, 17, 45], [34, 33, 13, 72, 74, 40], [68, 67, 29, 71, 72, 73, 74, 65],
    [20, 22, 19, 24, 70, 68, 69, 66], [72, 73, 71, 70, 17, 77, 76, 81],
    [85, 86, 6, 66, 75, 74, 7, 76], [14, 20, 19, 13, 35, 34, 4], [59, 57, 78, 73, 74, 71, 72],
    [95, 99, 98, 63, 44, 88, 86, 87], [29, 30, 32, 33, 37, 21, 18, 19],
    [71, 68, 69, 49, 47, 72, 48], [51, 49, 47, 46, 8, 80, 90], [45, 44, 43, 42, 2, 49, 47, 48],
  ],
  hinted_turns: [],
}

const torchAndPar = { nest_number: 1, traces: [[9, 19, 12, 27, 30], [11, 33, 22]] }

const standing = async (page, more = "") =>
  (await page.texts(".turn h2, .score, .words li:last-child .spelling" + more)).join(", ")

async function takeBack(page) {
  const before = await standing(page)
  await page.press("z", control)
  await until(async () => await standing(page) !== before)
}

async function showHint(page) {
  await page.clickAt(await page.middleOf(".hint"))
  await until(async () => (await page.texts(".word")).length > 0)
}

async function whileHeld(page, steps) {
  const release = await page.hold()
  await steps()
  await sleep(100)
  release()
  await page.rest()
}

// A busy page can't say where its buttons are, so they're found beforehand.
async function asker(page, request) {
  if (request === "Enter") return () => page.press("Enter")
  if (request === "Ctrl+Z") return () => page.press("z", control)
  const button = await page.middleOf(request)
  return () => page.clickAt(button)
}

await withChromium(async open => {
  const windows = [await open(500), await open(500)]
  const [first, second] = windows
  const failures = []

  async function openInBoth(save) {
    await first.run(text => localStorage.setItem("foam-nest", text), JSON.stringify(save))
    await Promise.all(windows.map(page => page.load()))
  }

  // Both windows come to rest like this, and so does a reload.
  async function expectInBoth(scene, expected, more) {
    for (const page of [second, first, second]) await page.rest()
    const found = [await standing(first, more), await standing(second, more)]
    await first.load()
    found.push(await standing(first, more))
    if (found.some(it => it !== expected)) failures.push(`${scene}: ${found.join(" | ")}`)
  }

  for (const delay of [300, 600]) {
    await openInBoth(nineteenWords)
    const hint = await second.middleOf(".hint")
    await takeBack(first)
    await sleep(300)
    await takeBack(first)
    await sleep(delay)
    await second.clickAt(hint)
    await expectInBoth(`Hint after ${delay} ms`, "Turn 18 of 20, Score 900, SATIRIC")
  }

  // The second window is busy for as long as the first is used, and is asked for something before or after.
  for (const request of ["Enter", "Ctrl+Z", ".hint", "[aria-label='Take back']", ".word-bar .primary"]) {
    for (const isAskedFirst of [true, false]) {
      await openInBoth(torchAndPar)
      await second.type("bolero")
      await second.rest()
      const ask = await asker(second, request)
      await whileHeld(second, async () => {
        if (isAskedFirst) ask()

        // Other saves are ahead of the game's, in what the second window has yet to hear.
        await first.run(() => { for (let i = 0; i < 200; i++) localStorage.setItem("other", i) })
        await takeBack(first)
        await takeBack(first)
        if (!isAskedFirst) ask()
      })

      // A hint costs nothing unless it's shown, which it may be if the window has caught up first.
      const hintsLeft = (await second.texts(".word")).length === 0 ? 3 : 2
      await expectInBoth(`${request}, asked ${isAskedFirst ? "first" : "last"}`, `Turn 1 of 20, Score 0, ${hintsLeft}`, ", .hint")
    }
  }

  // Nor does a busy window lose a hint that the other has shown.
  await openInBoth(torchAndPar)
  await second.type("bolero")
  await second.rest()
  await whileHeld(second, async () => {
    second.press("Enter")
    await showHint(first)
  })
  await expectInBoth("a word after a hint", "Turn 3 of 20, Score 29, 2, PAR", ", .hint")

  // A hint that a busy window hasn't heard of doesn't stop it taking a word back.
  await openInBoth(torchAndPar)
  await whileHeld(second, async () => {
    second.press("z", control)
    await showHint(first)
  })
  await expectInBoth("taking back after a hint", "Turn 2 of 20, Score 24, 2, TORCH", ", .hint")

  // Keys that pile up are taken in order, though some have to wait before they save.
  await openInBoth({ nest_number: 1 })
  await whileHeld(second, () => {
    for (const key of [..."toads", "Enter"]) second.press(key)
    second.press("z", control)
    for (const key of [..."torch", "Enter", ..."par", "Enter"]) second.press(key)
  })
  await until(async () => (await second.texts(".spelling")).includes("PAR"))
  await expectInBoth("keys that piled up", "Turn 3 of 20, Score 29, PAR")

  assert.deepEqual(failures, [])
})
