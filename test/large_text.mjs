#!/usr/bin/env node
// The page with the browser's font enlarged.
import assert from "node:assert/strict"
import { named, openingNight, runTests } from "./support/chromium.mjs"

const longestWords = "?show=insect-dog-spice-2"

const setFont = (tab, standard) => tab.send("Page.setFontSizes", { fontSizes: { standard } })

function sidewaysScroll(tab) {
  return tab.run(() => document.documentElement.scrollWidth - document.documentElement.clientWidth)
}

async function slideTo(tab, share) {
  const { y } = await tab.scrollTo("input", "nearest"), { x, width } = await tab.box("input")
  for (const type of ["mousePressed", "mouseReleased"]) {
    const point = { x: x + 1 + (width - 2) * share, y }
    await tab.send("Input.dispatchMouseEvent", { type, ...point, button: "left", clickCount: 1 })
  }
  return tab.run(() => document.querySelector("input").value)
}

const tests = {}
for (const font of [20, 24]) {
  tests[`with a font of ${font}, a phone has room for the slider and the help`] = async tab => {
    await setFont(tab, font)
    for (const query of ["", openingNight, longestWords]) {
      await tab.visit(query)
      for (const width of [320, 360, 390]) {
        const where = `at ${width} wide, in /${query}`
        await tab.resize(width, 700)
        assert.equal(await sidewaysScroll(tab), 0, `it scrolls sideways ${where}`)
        if (query === "") continue
        assert((await tab.box("input")).width >= 44, `the slider is too narrow ${where}`)
        assert.deepEqual([await slideTo(tab, 0), await slideTo(tab, 1)], ["0", "100"])
        const help = await tab.box(named("How to play"))
        assert(help.left >= 0 && help.right <= width && help.bottom <= 700, `no help ${where}`)
      }
    }
  }
}

await runTests(tests)
