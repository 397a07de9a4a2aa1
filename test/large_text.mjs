#!/usr/bin/env node
// The page with the browser's font enlarged.
import assert from "node:assert/strict"
import layouts from "../site/src/layouts.json" with { type: "json" }
import { named, openingNight, runTests } from "./support/chromium.mjs"

const longestWords = "?show=insect-dog-spice-2"

const setFont = (tab, standard) => tab.send("Page.setFontSizes", { fontSizes: { standard } })

function sidewaysScroll(tab) {
  return tab.run(() => document.documentElement.scrollWidth - document.documentElement.clientWidth)
}

async function slideTo(tab, share) {
  const { y } = await tab.scrollTo("input", "nearest"), { x, width } = await tab.box("input")
  for (const type of ["mousePressed", "mouseReleased"]) {
    const point = { x: x + 1 + (width - 2) * share, y }
    await tab.send("Input.dispatchMouseEvent", { type, ...point, button: "left", clickCount: 1 })
  }
  return tab.run(() => document.querySelector("input").value)
}

const tests = {}
for (const font of [20, 24]) {
  tests[`with a font of ${font}, a phone has room for the slider and the help`] = async tab => {
    await setFont(tab, font)
    for (const query of ["", openingNight, longestWords]) {
      await tab.visit(query)
      for (const width of [320, 360, 390]) {
        const where = `at ${width} wide, in /${query}`
        await tab.resize(width, 700)
        assert.equal(await sidewaysScroll(tab), 0, `it scrolls sideways ${where}`)
        if (query === "") continue
        assert((await tab.box("input")).width >= 44, `the slider is too narrow ${where}`)
        assert.deepEqual([await slideTo(tab, 0), await slideTo(tab, 1)], ["0", "100"])
        const help = await tab.box(named("How to play"))
        assert(help.left >= 0 && help.right <= width && help.bottom <= 700, `no help ${where}`)
      }
    }
  }
}

// Runs in the page, and lists all that doesn't fit, or can't be reached by scrolling down.
function misfits() {
  const faults = new Set(), scope = document.querySelector("dialog") ?? document.body
  const all = selector => [...scope.querySelectorAll(selector)].filter(it => it.checkVisibility())
  const name = it => it.ariaLabel || it.classList.value || it.localName
  const boxes = `h1, h2, p, li a, dialog > *, .answers, .answer, .tiles, .tile, .prompter, .glass`
  for (const it of [document.documentElement, scope, ...all(boxes)]) {
    if (it.scrollWidth > it.clientWidth + 1) faults.add(`${name(it)} overflows`)
  }

  for (const part of all(".prompter > :not(:empty)")) {
    const box = part.getBoundingClientRect(), room = part.parentElement.getBoundingClientRect()
    if (box.top < room.top - 1 || box.bottom > room.bottom + 1) faults.add("the prompter overflows")
  }

  for (const control of all("a, button, input")) {
    const isReached = ["nearest", "end", "center"].some(block => {
      control.scrollIntoView({ block })
      const { left, right, top, bottom } = control.getBoundingClientRect()
      const met = document.elementFromPoint((left + right) / 2, (top + bottom) / 2)
      return left >= 0 && right <= document.documentElement.clientWidth && control.contains(met)
    })
    if (!isReached) faults.add(`${name(control)} is out of reach`)

    // A tile, or a control on a stand, has just its share of a row.
    const leastWidth = control.matches("input") ? 44 : control.matches(".tile, .rack *") ? 0 : 24
    if (control.offsetWidth < leastWidth) faults.add(`${name(control)} is too narrow`)
  }

  return [...faults]
}

const screens = {
  async "the lobby"(tab) {
    await tab.saveOtherShows(11)
    await tab.visit("?show=flower-tree-bird-0")
    await tab.build("Arg Srg Pg Trb Ergb Rrb Ngb")
    await tab.press(named("All shows"))
  },

  async "a show with its longest words picked"(tab) {
    await tab.visit(longestWords)
    await tab.run(() => {
      for (const list of document.querySelectorAll(".answers")) {
        [...list.children].sort((a, b) => b.ariaLabel.length - a.ariaLabel.length)[0].click()
      }
    })
  },

  async "the longest advice"(tab) {
    await tab.visit("?show=vegetable-dance-insect-2")
    await tab.type("w".repeat(14))
  },

  async "a verdict"(tab) {
    await tab.visit(openingNight)
    await tab.build("Cr Gb Rrgb Argb Nr Kg Pb Erg Eb")
  },

  "the repertoire": tab => tab.press(".count"),
  "the help": tab => tab.press(named("Close"), named("How to play")),
  "the question": tab => tab.press("dialog .primary", ...Array(4).fill(".hint")),
}

function windowsToTry(font) {
  const widths = way => [...layouts[way].map(it => it.from_rem), ...layouts[`also_tried_${way}_rem`]]
    .map(rem => Math.ceil(rem * font))
  const upright = widths("upright").map(width => [width, 38 * font])
  const sideways = widths("sideways").map(width => [width, 320])
  return [[320, 568], [568, 320], ...upright, ...sideways].filter(([width]) => width >= 320)
}

for (const font of [16, 24]) {
  tests[`with a font of ${font}, every screen fits, and every control is in reach`] = async tab => {
    await setFont(tab, font)
    const faults = []
    for (const [screen, show] of Object.entries(screens)) {
      await show(tab)
      for (const [width, height] of windowsToTry(font)) {
        await tab.resize(width, height)
        const found = await tab.run(misfits)
        if (found.length) faults.push(`${screen}, at ${width} × ${height}: ${found.join(", ")}`)
      }
    }
    assert(faults.length === 0, faults.join("\n"))
  }
}

await runTests(tests)
