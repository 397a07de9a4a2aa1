#!/usr/bin/env node
// Double taps on a phone that takes longer to answer a tap than the player does to tap again.
import assert from "node:assert/strict"
import { runTests, sleep } from "./support/chromium.mjs"

const shows = [
  "dog-gem-city-1", "fish-metal-dance-1", "dog-gem-city-2", "instrument-vegetable-weather-2",
]

async function holdPhone(tab) {
  await tab.send("Emulation.setTouchEmulationEnabled", { enabled: true })
  await tab.resize(390, 844, true)
}

// The time is when the finger came down, however much later the page hears of it.
function tap(tab, point, time) {
  const touch = (type, touchPoints, ms) =>
    tab.send("Input.dispatchTouchEvent", { type, touchPoints, timestamp: ms / 1000 })
  return Promise.all([touch("touchStart", [point], time), touch("touchEnd", [], time + 40)])
}

async function doubleTapSlowed(tab, point, rate) {
  await tab.send("Emulation.setCPUThrottlingRate", { rate })
  const time = Date.now(), first = tap(tab, point, time)
  await sleep(200)
  await Promise.all([first, tap(tab, point, time + 200)])
  await tab.settle()
  await tab.send("Emulation.setCPUThrottlingRate", { rate: 1 })
  return time
}

function listed(tab) {
  return tab.run(() => [...document.querySelectorAll(".others a")].map(link => link.search.slice(6)))
}

async function removesOneShow(tab, rate) {
  await holdPhone(tab)
  await tab.playIn(shows)
  await tab.visit("")
  const point = await tab.scrollTo(".others .remove", "end")
  const time = await doubleTapSlowed(tab, point, rate)
  assert.deepEqual(await listed(tab), [shows[2], shows[1], shows[0]])

  await sleep(time + 2200 - Date.now())
  await tap(tab, point, time + 2200)
  await tab.settle()
  assert.deepEqual(await listed(tab), [shows[1], shows[0]])
}

await runTests({
  "slowed ten times, a double tap removes one show, and a later tap the next": tab =>
    removesOneShow(tab, 10),

  "and so it does when slowed twenty times": tab => removesOneShow(tab, 20),

  async "slowed twenty times, a double tap removes one glass"(tab) {
    await holdPhone(tab)
    await tab.visit("?show=bird-tool-fruit-1")
    await tab.type("abcd")
    await doubleTapSlowed(tab, await tab.scrollTo(".rack .remove"), 20)
    assert.equal(await tab.shadow(), "BCD")
  },
})
