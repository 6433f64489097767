#!/usr/bin/env node
// A real window hears of another's save some time later, and may handle a click first. The tabs of
// a page test don't, so this uses two windows of a real Chromium.
import assert from "node:assert/strict"
import { setTimeout as sleep } from "node:timers/promises"
import { until, withChromium } from "./browser/chromium.mjs"

const control = 2

const nineteenWords = {
  nest_number: 2,
  traces: [
    [17, 20, 25, 11, 4, 35, 24], [24, 41, 43, 47, 6, 46, 48], [22, 21, 44, 45, 48, 46, 47],
    [48, 46, 47, 18, 49, 51, 50, 30], [43, 27, 45, 57, 60, 62, 61, 42], [18, 26, 27, 13, 0, 7],
    [49, 58, 51, 50, 40, 17, 45], [34, 33, 13, 72, 74, 40], [68, 67, 29, 71, 72, 73, 74, 65],
    [20, 22, 19, 24, 70, 68, 69, 66], [72, 73, 71, 70, 17, 77, 76, 81],
    [85, 86, 6, 66, 75, 74, 7, 76], [14, 20, 19, 13, 35, 34, 4], [59, 57, 78, 73, 74, 71, 72],
    [95, 99, 98, 63, 44, 88, 86, 87], [29, 30, 32, 33, 37, 21, 18, 19],
    [71, 68, 69, 49, 47, 72, 48], [51, 49, 47, 46, 8, 80, 90], [45, 44, 43, 42, 2, 49, 47, 48],
  ],
  hinted_turns: [],
}

const standing = async page =>
  (await page.texts(".turn h2, .score, .words li:last-child .spelling")).join(", ")

async function takeBack(page) {
  const before = await standing(page)
  await page.press("z", control)
  await until(async () => await standing(page) !== before)
}

await withChromium(async open => {
  const windows = [await open(), await open()]
  const [first, second] = windows
  const failures = []

  async function openInBoth(save) {
    await first.run(text => localStorage.setItem("foam-nest", text), JSON.stringify(save))
    await Promise.all(windows.map(page => page.load()))
  }

  // Both windows come to rest like this, and so does a reload.
  async function expectInBoth(scene, expected) {
    for (const page of [second, first, second]) await page.rest()
    const found = [await standing(first), await standing(second)]
    await first.load()
    found.push(await standing(first))
    if (found.some(it => it !== expected)) failures.push(`${scene}: ${found.join(" | ")}`)
  }

  for (const delay of [300, 600]) {
    await openInBoth(nineteenWords)
    const hint = await second.middleOf(".hint")
    await takeBack(first)
    await sleep(300)
    await takeBack(first)
    await sleep(delay)
    await second.clickAt(hint)
    await expectInBoth(`Hint after ${delay} ms`, "Turn 18 of 20, Score 900, SATIRIC")
  }

  assert.deepEqual(failures, [])
})
