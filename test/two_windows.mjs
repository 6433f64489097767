#!/usr/bin/env node
// Late in a game, following a take-back takes long enough for a click and another take-back to wait.
import { setTimeout as sleep } from "node:timers/promises"
import { takeBack, withTwoWindows } from "./browser/windows.mjs"

const nineteenWords = {
  nest_number: 2,
  traces: [
    [17, 20, 25, 11, 4, 35, 24], [24, 41, 43, 47, 6, 46, 48], [22, 21, 44, 45, 48, 46, 47],
    [48, 46, 47, 18, 49, 51, 50, 30], [43, 27, 45, 57, 60, 62, 61, 42], [18, 26, 27, 13, 0, 7],
    [49, 58, 51, 50, 40, 17, 45], [34, 33, 13, 72, 74, 40], [68, 67, 29, 71, 72, 73, 74, 65],
    [20, 22, 19, 24, 70, 68, 69, 66], [72, 73, 71, 70, 17, 77, 76, 81],
    [85, 86, 6, 66, 75, 74, 7, 76], [14, 20, 19, 13, 35, 34, 4], [59, 57, 78, 73, 74, 71, 72],
    [95, 99, 98, 63, 44, 88, 86, 87], [29, 30, 32, 33, 37, 21, 18, 19],
    [71, 68, 69, 49, 47, 72, 48], [51, 49, 47, 46, 8, 80, 90], [45, 44, 43, 42, 2, 49, 47, 48],
  ],
  hinted_turns: [],
}

await withTwoWindows(async ({ first, second, openInBoth, expectInBoth }) => {
  for (const delay of [300, 600]) {
    await openInBoth(nineteenWords)
    const hint = await second.middleOf(".hint")
    await takeBack(first)
    await sleep(300)
    await takeBack(first)
    await sleep(delay)
    await second.clickAt(hint)
    await expectInBoth(`Hint after ${delay} ms`, "Turn 18 of 20, Score 900, SATIRIC")
  }
})
