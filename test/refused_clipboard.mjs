#!/usr/bin/env node
// Share, in a browser that won't let the page copy anything.
import assert from "node:assert/strict"
import { named, openingNight, runTests, sleep } from "./support/chromium.mjs"

const tilesOf = word => [...word].map((_, at) => `.tile[aria-label*="letter ${at + 1} of ${word}"]`)

await runTests({
  async "the riddle and its link are shown in a notice, which stays"(tab) {
    await tab.visit(openingNight)
    await tab.refuse("clipboard-write")
    await tab.press(...["CRANE", "RAKE", "GRAPE"].flatMap(word => [named(word), ...tilesOf(word)]))
    await tab.press(named("Share"))
    const notice = "This browser wouldn’t copy your riddle, so here it is: GCRAPKNE hides a bird, "
      + `a tool and a fruit. Can you find them? ${tab.origin}/${openingNight}`
    for (const seconds of [1, 20]) {
      await sleep(seconds * 1000)
      const lines = await tab.run(() => document.body.innerText.split("\n"))
      assert(lines.includes(notice), `no notice after ${seconds} s, in ${lines.join(" / ")}`)
    }
  },
})
