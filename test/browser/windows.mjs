// A real window hears of another's save some time later, and may handle a click first. The tabs of
// a page test don't, so these are two windows of a real Chromium.
import assert from "node:assert/strict"
import { until, withChromium } from "./chromium.mjs"

export const control = 2

const standing = async (page, more = "") =>
  (await page.texts(".turn h2, .score, .words li:last-child .spelling" + more)).join(", ")

export async function takeBack(page) {
  const before = await standing(page)
  await page.press("z", control)
  await until(async () => await standing(page) !== before)
}

export const withTwoWindows = steps => withChromium(async open => {
  const windows = [await open(500), await open(500)]
  const [first, second] = windows
  const failures = []

  async function openInBoth(save) {
    await first.run(text => localStorage.setItem("foam-nest", text), JSON.stringify(save))
    await Promise.all(windows.map(page => page.load()))
  }

  // Both windows come to rest like this, and so does a reload.
  async function expectInBoth(scene, expected, more) {
    for (const page of [second, first, second]) await page.rest()
    const found = [await standing(first, more), await standing(second, more)]
    await first.load()
    found.push(await standing(first, more))
    if (found.some(it => it !== expected)) failures.push(`${scene}: ${found.join(" | ")}`)
  }

  await steps({ first, second, openInBoth, expectInBoth })
  assert.deepEqual(failures, [])
})
