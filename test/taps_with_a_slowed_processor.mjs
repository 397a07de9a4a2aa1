#!/usr/bin/env node
// Double taps on a phone that takes longer to answer a tap than the player does to tap again.
import assert from "node:assert/strict"
import { openingNight, runTests, sleep } from "./support/chromium.mjs"

const shows = [
  "dog-gem-city-1", "fish-metal-dance-1", "dog-gem-city-2", "instrument-vegetable-weather-2",
]

async function doubleTapSlowed(tab, point, rate) {
  await tab.send("Emulation.setCPUThrottlingRate", { rate })
  const time = Date.now(), first = tab.tap(point, time)
  await sleep(200)
  await Promise.all([first, tab.tap(point, time + 200)])
  await tab.settle()
  await tab.send("Emulation.setCPUThrottlingRate", { rate: 1 })
}

function listed(tab) {
  return tab.run(() => [...document.querySelectorAll(".others a")].map(link => link.search.slice(6)))
}

async function removesOneShow(tab, rate) {
  await tab.holdPhone()
  await tab.playIn(shows)
  await tab.visit("")
  const point = await tab.scrollTo(".others .remove", "end")
  await doubleTapSlowed(tab, point, rate)
  assert.deepEqual(await listed(tab), [shows[2], shows[1], shows[0]])

  await sleep(2000)
  await tab.tap(point, Date.now())
  await tab.settle()
  assert.deepEqual(await listed(tab), [shows[1], shows[0]])
}

await runTests({
  "slowed ten times, a double tap removes one show, and a later tap the next": tab =>
    removesOneShow(tab, 10),

  "and so it does when slowed twenty times": tab => removesOneShow(tab, 20),

  async "slowed twenty times, a double tap removes one glass"(tab) {
    await tab.holdPhone()
    await tab.visit(openingNight)
    await tab.type("abcd")
    await doubleTapSlowed(tab, await tab.scrollTo(".rack .remove"), 20)
    assert.equal(await tab.shadow(), "BCD")
  },
})
