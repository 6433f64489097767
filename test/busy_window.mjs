#!/usr/bin/env node
// Whatever a window is asked for while it's busy, it doesn't undo what another did meanwhile.
import { setTimeout as sleep } from "node:timers/promises"
import { until } from "./browser/chromium.mjs"
import { control, takeBack, withTwoWindows } from "./browser/windows.mjs"

const torchAndPar = { nest_number: 1, traces: [[9, 19, 12, 27, 30], [11, 33, 22]] }

async function showHint(page) {
  await page.clickAt(await page.middleOf(".hint"))
  await until(async () => (await page.texts(".word")).length > 0)
}

async function whileHeld(page, steps) {
  const release = await page.hold()
  await steps()
  await sleep(100)
  release()
  await page.rest()
}

// A busy page can't say where its buttons are, so they're found beforehand.
async function asker(page, request) {
  if (request === "Enter") return () => page.press("Enter")
  if (request === "Ctrl+Z") return () => page.press("z", control)
  const button = await page.middleOf(request)
  return () => page.clickAt(button)
}

await withTwoWindows(async ({ first, second, openInBoth, expectInBoth }) => {
  // The second window is busy for as long as the first is used, and is asked for something before or after.
  for (const request of ["Enter", "Ctrl+Z", ".hint", "[aria-label='Take back']", ".word-bar .primary"]) {
    for (const isAskedFirst of [true, false]) {
      await openInBoth(torchAndPar)
      await second.type("bolero")
      await second.rest()
      const ask = await asker(second, request)
      await whileHeld(second, async () => {
        if (isAskedFirst) ask()

        // Other saves are ahead of the game's, in what the second window has yet to hear.
        await first.run(() => { for (let i = 0; i < 200; i++) localStorage.setItem("other", i) })
        await takeBack(first)
        await takeBack(first)
        if (!isAskedFirst) ask()
      })

      // A hint costs nothing unless it's shown, which it may be if the window has caught up first.
      const hintsLeft = (await second.texts(".word")).length === 0 ? 3 : 2
      await expectInBoth(`${request}, asked ${isAskedFirst ? "first" : "last"}`, `Turn 1 of 20, Score 0, ${hintsLeft}`, ", .hint")
    }
  }

  // Nor does a busy window lose a hint that the other has shown.
  await openInBoth(torchAndPar)
  await second.type("bolero")
  await second.rest()
  await whileHeld(second, async () => {
    second.press("Enter")
    await showHint(first)
  })
  await expectInBoth("a word after a hint", "Turn 3 of 20, Score 29, 2, PAR", ", .hint")

  // A hint that a busy window hasn't heard of doesn't stop it taking a word back.
  await openInBoth(torchAndPar)
  await whileHeld(second, async () => {
    second.press("z", control)
    await showHint(first)
  })
  await expectInBoth("taking back after a hint", "Turn 2 of 20, Score 24, 2, TORCH", ", .hint")

  // Keys that pile up are taken in order, though some have to wait before they save.
  await openInBoth({ nest_number: 1 })
  await whileHeld(second, () => {
    for (const key of [..."toads", "Enter"]) second.press(key)
    second.press("z", control)
    for (const key of [..."torch", "Enter", ..."par", "Enter"]) second.press(key)
  })
  await until(async () => (await second.texts(".spelling")).includes("PAR"))
  await expectInBoth("keys that piled up", "Turn 3 of 20, Score 29, PAR")
})
