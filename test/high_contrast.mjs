#!/usr/bin/env node
// What can be seen with forced colors, as read from pictures of the page.
import assert from "node:assert/strict"
import { named, openingNight, runTests } from "./support/chromium.mjs"

const twoStarRow = "Cr Gb Rrgb Argb Nr Kg Pb Erg Eb"
const readable = 4.5

// Each match's text, and the luminance of its pixels, less a margin that's a share of its size.
async function look(tab, selector, margin = 0) {
  const { data } = await tab.send("Page.captureScreenshot")
  const seen = await tab.run(async (png, selector, margin) => {
    const bytes = Uint8Array.from(atob(png), char => char.charCodeAt(0))
    const picture = await createImageBitmap(new Blob([bytes]))
    const pen = new OffscreenCanvas(picture.width, picture.height).getContext("2d")
    pen.drawImage(picture, 0, 0)
    const linear = byte => byte <= 10 ? byte / 3295 : ((byte + 14) / 269) ** 2.4
    return [...document.querySelectorAll(selector)].map(element => {
      const { x, y, width, height } = element.getBoundingClientRect(), kept = 1 - 2 * margin
      const { data } =
        pen.getImageData(x + width * margin, y + height * margin, width * kept, height * kept)
      const pixels = Array.from({ length: data.length / 4 }, (_, at) =>
        [0.2126, 0.7152, 0.0722].reduce((sum, share, i) => sum + share * linear(data[at * 4 + i]), 0))
      return { text: element.textContent || element.closest("[aria-label]").ariaLabel, pixels }
    })
  }, data, selector, margin)
  assert.notEqual(seen.length, 0, `nothing matches ${selector}`)
  return seen
}

// These are the contrast ratios of WCAG.
const ratio = (a, b) => (Math.max(a, b) + 0.05) / (Math.min(a, b) + 0.05)
const contrast = ({ pixels }) => ratio(Math.min(...pixels), Math.max(...pixels))
const ground = ({ pixels }) => pixels.toSorted((a, b) => a - b)[pixels.length >> 1]

async function expectReadable(tab, selector, margin) {
  const faint = (await look(tab, selector, margin)).filter(seen => contrast(seen) < readable)
  assert.deepEqual(faint.map(seen => seen.text), [], `too faint in ${selector}`)
}

// Writes a star that's solid in the middle as ★, and any other as ☆.
async function readStars(tab, theme) {
  const paper = theme === "light" ? 1 : 0
  const middles = await look(tab, ".rating span", 0.38)
  return middles.map(middle => ratio(ground(middle), paper) >= readable ? "★" : "☆").join("")
}

async function pressRakesR(tab) {
  await tab.visit(openingNight)
  await tab.press(named("CRANE"), named("RAKE"), ".lamp-green .tile")
}

const inEachTheme = {
  async "only the stars that have been earned are solid"(tab, theme) {
    await tab.visit("")
    assert.equal(await readStars(tab, theme), "☆".repeat(36))
    await tab.visit(openingNight)
    await tab.build(twoStarRow)
    assert.equal(await readStars(tab, theme), "★★☆")
    await tab.visit("")
    assert.equal(await readStars(tab, theme), "★★" + "☆".repeat(34))
  },

  async "a pressed tile is filled, and a gold or a dashed one isn't"(tab) {
    await pressRakesR(tab)
    const [r, ...others] = await look(tab, ".lamp-green .tile", 0.1)
    assert.deepEqual(others.map(tile => ratio(ground(r), ground(tile)) >= 3), [true, true, true])
  },

  async "picked words stand out, and they and each × can be read"(tab) {
    await pressRakesR(tab)
    await expectReadable(tab, ".answer[aria-pressed=true] span")
    await expectReadable(tab, ".rack .remove svg", 0.25)
    const words = await look(tab, ".answer", 0.1)
    const unlikeTheLast = words.filter(word => ratio(ground(word), ground(words.at(-1))) >= 3)
    assert.deepEqual(unlikeTheLast.map(word => word.text), ["CRANE", "RAKE"])
  },
}

const tests = {}
for (const theme of ["light", "dark"]) {
  for (const [title, test] of Object.entries(inEachTheme)) {
    tests[`in a ${theme} theme, ${title}`] = async tab => {
      await tab.emulateMedia({ "forced-colors": "active", "prefers-color-scheme": theme })
      await tab.resize(1280, 900)
      await test(tab, theme)
    }
  }
}

await runTests(tests)
