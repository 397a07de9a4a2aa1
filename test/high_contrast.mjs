#!/usr/bin/env node
// What can be seen with forced colors, as read from pictures of the page.
import assert from "node:assert/strict"
import { named, openingNight, runTests } from "./support/chromium.mjs"

const twoStarRow = "Cr Gb Rrgb Argb Nr Kg Pb Erg Eb"
const readable = 4.5

// Each match's text, and the luminance of its pixels, less a margin that's a share of its size.
async function look(tab, selector, margin = 0) {
  const { data } = await tab.send("Page.captureScreenshot", { optimizeForSpeed: true })
  const seen = await tab.run(async (png, selector, margin) => {
    const picture = await createImageBitmap(new Blob([Uint8Array.fromBase64(png)]))
    const pen = new OffscreenCanvas(picture.width, picture.height)
      .getContext("2d", { willReadFrequently: true })
    pen.drawImage(picture, 0, 0)
    const linear = byte => byte <= 10 ? byte / 3295 : ((byte + 14) / 269) ** 2.4
    return [...document.querySelectorAll(selector)].map(element => {
      const { x, y, width, height } = element.getBoundingClientRect(), kept = 1 - 2 * margin
      const { data } =
        pen.getImageData(x + width * margin, y + height * margin, width * kept, height * kept)
      const pixels = Array.from({ length: data.length / 4 }, (_, at) =>
        [0.2126, 0.7152, 0.0722].reduce((sum, share, i) => sum + share * linear(data[at * 4 + i]), 0))
      return { text: element.textContent || element.parentElement.ariaLabel, pixels }
    })
  }, data, selector, margin)
  assert.notEqual(seen.length, 0, `nothing matches ${selector}`)
  return seen
}

// These are the contrast ratios of WCAG.
const ratio = (a, b) => (Math.max(a, b) + 0.05) / (Math.min(a, b) + 0.05)
const contrast = ({ pixels }) => ratio(Math.min(...pixels), Math.max(...pixels))
const ground = ({ pixels }) => pixels.toSorted((a, b) => a - b)[pixels.length >> 1]

async function expectReadable(tab, selector, margin) {
  const faint = (await look(tab, selector, margin)).filter(seen => contrast(seen) < readable)
  assert.deepEqual(faint.map(seen => seen.text), [], `too faint in ${selector}`)
}

// Writes a star that's solid in the middle as ★, and any other as ☆.
async function readStars(tab, theme) {
  const paper = theme === "light" ? 1 : 0
  const middles = await look(tab, ".rating span", 0.38)
  return middles.map(middle => ratio(ground(middle), paper) >= readable ? "★" : "☆").join("")
}

async function pressRakesR(tab) {
  await tab.visit(openingNight)
  await tab.press(named("CRANE"), named("RAKE"), ".lamp-green .tile")
}

// Each of these marks means something to a player. Taking it off an element has to show.
const marks = [
  [".earned", "class", "earned"],
  [".cast", "class", "cast"],
  [".missing", "class", "missing"],
  [".shared", "class", "shared"],
  [".spent", "class", "spent"],
  [".stray", "class", "stray"],
  [".answer[aria-pressed=true]", "aria-pressed", "true"],
  [".bead[aria-pressed=true]", "aria-pressed", "true"],
]

// The page's own styles give these their colors, or else what's behind them.
const focusable = [
  ".rack li > button", ".bead[aria-pressed=false]", ".rack .remove", ".cast",
  ".answer[aria-pressed=true]",
]

// Whether a change alters the brightness of at least a fiftieth of an element's pixels by half.
async function shows(tab, selector, change, ...args) {
  await tab.run(selector => document.querySelector(selector).toggleAttribute("data-watched"), selector)
  const [before] = await look(tab, "[data-watched]", -0.1)
  await tab.run(change, ...args)
  await tab.settle()
  const [after] = await look(tab, "[data-watched]", -0.1)
  await tab.run(() => document.querySelector("[data-watched]").toggleAttribute("data-watched"))
  const changed = before.pixels.filter((pixel, at) => ratio(pixel, after.pixels[at]) >= 2)
  return changed.length >= before.pixels.length / 50
}

function unmark(attribute, word) {
  const element = document.querySelector("[data-watched]")
  element.setAttribute(attribute, element.getAttribute(attribute).replace(word, ""))
}

// All the words and icons within a scope, but for those that are dimmed on purpose or hidden.
async function expectAllReadable(tab, scope) {
  await tab.run(scope => {
    const dimmed = `:disabled, [aria-disabled=true], .spent[aria-pressed=false], .rack li > button,
      .rating > :not(.earned)`
    for (const element of document.querySelectorAll(`${scope} *`)) {
      const hasWords = [...element.childNodes].some(node => node.data?.trim())
      const isShown = element.getBoundingClientRect().width > 1 && !element.closest(dimmed)
      element.toggleAttribute("data-read", isShown && (hasWords || element.matches("svg")))
    }
  }, scope)
  await expectReadable(tab, `${scope} [data-read]`, 0.1)
}

const inEachTheme = {
  async "only the stars that have been earned are solid"(tab, theme) {
    await tab.visit("")
    assert.equal(await readStars(tab, theme), "☆".repeat(36))
    await tab.visit(openingNight)
    await tab.build(twoStarRow)
    assert.equal(await readStars(tab, theme), "★★☆")
    await tab.visit("")
    assert.equal(await readStars(tab, theme), "★★" + "☆".repeat(34))
  },

  async "a pressed tile is filled, and a gold or a dashed one isn't"(tab) {
    await pressRakesR(tab)
    const [r, ...others] = await look(tab, ".lamp-green .tile", 0.1)
    assert.deepEqual(others.map(tile => ratio(ground(r), ground(tile)) >= 3), [true, true, true])
  },

  async "picked words stand out, and they and each × can be read"(tab) {
    await pressRakesR(tab)
    await expectReadable(tab, ".answer[aria-pressed=true] span")
    await expectReadable(tab, ".rack .remove svg", 0.25)
    const words = await look(tab, ".answer", 0.1)
    const unlikeTheLast = words.filter(word => ratio(ground(word), ground(words.at(-1))) >= 3)
    assert.deepEqual(unlikeTheLast.map(word => word.text), ["CRANE", "RAKE"])
  },

  async "every mark shows, and so does the focus"(tab) {
    await tab.visit(openingNight)
    await tab.build(twoStarRow)
    const unseen = []
    for (const [selector, ...mark] of marks) {
      if (selector === ".cast") {
        await tab.press(named("Clear the stage"), "[aria-label^=CRANE]", "[aria-label^=RAKE]")
        await tab.type("z")
      }
      if (!await shows(tab, selector, unmark, ...mark)) unseen.push(selector)
    }
    for (const selector of focusable) {
      const focus = () => document.querySelector("[data-watched]").focus({ focusVisible: true })
      if (!await shows(tab, selector, focus)) unseen.push(`${selector}:focus`)
    }
    assert.deepEqual(unseen, [])
  },

  async "every word and icon can be read, on each screen"(tab) {
    await tab.resize(1280, 1500)
    await tab.saveOtherShows(11)
    await expectAllReadable(tab, "main")
    await tab.resize(1280, 900)
    await tab.visit(openingNight)
    await tab.build(twoStarRow)
    await tab.press(".count")
    await expectAllReadable(tab, "dialog")
    await tab.press(".find")
    await expectAllReadable(tab, "main")
    await tab.press(".spent")
    await expectAllReadable(tab, "main")
    await tab.press(named("How to play"))
    await tab.resize(1280, 1500)
    await expectAllReadable(tab, "dialog")
  },
}

const tests = {}
for (const theme of ["light", "dark"]) {
  for (const [title, test] of Object.entries(inEachTheme)) {
    tests[`in a ${theme} theme, ${title}`] = async tab => {
      await tab.emulateMedia({ "forced-colors": "active", "prefers-color-scheme": theme })
      await tab.resize(1280, 900)
      await test(tab, theme)
    }
  }
}

await runTests(tests)
