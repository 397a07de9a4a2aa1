#!/usr/bin/env node
// Which quick taps count, on each kind of control. However late the page hears of a tap, what counts
// is when it was made.
import assert from "node:assert/strict"
import { named, openingNight, runTests, sleep } from "./support/chromium.mjs"

// Holds a tap back until well over half a second after the page has answered the one before.
async function tapLate(tab, point, time) {
  await sleep(600)
  await tab.tap(point, time)
  await tab.settle()
}

// All that a press could change.
function state(tab) {
  return tab.run(() => ({
    address: location.search,
    saved: { ...localStorage },
    text: document.body.innerText,
    lamps: document.querySelector("input")?.value,
    focus: document.activeElement.cloneNode().outerHTML,
  }))
}

async function withRow(tab) {
  await tab.visit(openingNight)
  await tab.type("abcd")
}

async function withHints(tab, count) {
  await tab.visit(openingNight)
  await tab.press(...Array(count).fill(".hint"))
}

// Each of these is gone, covered or elsewhere once it has been pressed.
const controls = {
  "a glass's ×": [withRow, ".rack .remove"],
  "All shows": [withRow, named("All shows")],
  "How to play": [withRow, named("How to play")],
  "the repertoire's count": [withRow, ".count"],
  "the last Hint": [tab => withHints(tab, 3), ".hint"],
  "the question's answer": [tab => withHints(tab, 4), "dialog button"],
  "the first Remove": [tab => tab.saveOtherShows(4), ".others .remove"],
  "a page's last Remove": [tab => tab.saveOtherShows(11), ".others li:last-child .remove"],
  "the only Remove": [tab => tab.saveOtherShows(1), ".others .remove"],
  "a show in the lobby": [tab => tab.visit(""), "li:nth-child(9) a"],
}

const tests = {}
for (const [name, [prepare, selector]] of Object.entries(controls)) {
  tests[`the second half of a double tap on ${name} does nothing`] = async tab => {
    await tab.holdPhone()
    await prepare(tab)
    const point = await tab.scrollTo(selector, "end"), before = await state(tab), time = Date.now()
    await tab.tap(point, time)
    await tab.settle()
    const after = await state(tab)
    assert.notDeepEqual(after, before)
    await tapLate(tab, { x: point.x + 5, y: point.y - 3 }, time + 450)
    assert.deepEqual(await state(tab), after)
  }
}

// Taps each in turn, this many milliseconds apart, and returns what's left of ABCD.
async function rowAfter(tab, selectors, gap) {
  await tab.holdPhone()
  await withRow(tab)
  const time = Date.now()
  for (const [at, selector] of selectors.entries()) {
    await tapLate(tab, await tab.scrollTo(selector, "nearest"), time + at * gap)
  }
  return tab.shadow()
}

// Taps one spot three times, 200 ms apart, and the page hears each as it's made.
async function tapThrice(tab, selector) {
  const point = await tab.scrollTo(selector), time = Date.now()
  for (const delay of [0, 200, 400]) {
    await sleep(time + delay - Date.now())
    await tab.tap(point, time + delay)
  }
  await tab.settle()
}

function texts(tab, selector) {
  return tab.run(it => [...document.querySelectorAll(it)].map(found => found.textContent), selector)
}

await runTests({
  ...tests,

  async "the second half of a double tap doesn't slide the lamps"(tab) {
    await tab.holdPhone()
    await tab.visit(openingNight)
    const slider = await tab.scrollTo("input", "nearest")
    await tab.press(named("All shows"))
    await tab.resize(390, 300, true)
    const link = await tab.scrollTo("li a"), time = Date.now()
    await tab.run(distance => scrollBy(0, distance), link.y - slider.y)
    await tab.settle()
    await tab.tap(slider, time)
    await tapLate(tab, slider, time + 200)
    assert.equal((await state(tab)).lamps, "100")
  },

  async "quick taps on one control all count"(tab) {
    assert.equal(await rowAfter(tab, Array(3).fill("#undo"), 150), "A")
  },

  async "three quick taps on Hint pick three words, and ask nothing"(tab) {
    await tab.holdPhone()
    await tab.visit(openingNight)
    await tapThrice(tab, ".hint")
    assert.deepEqual(await texts(tab, ".answer[aria-pressed=true]"), ["CRANE", "RAKE", "DATE"])
    assert.deepEqual(await texts(tab, "dialog"), [])
  },

  async "three quick taps on Next page turn three pages"(tab) {
    await tab.holdPhone()
    await tab.saveOtherShows(60)
    await tapThrice(tab, named("Next page"))
    assert.deepEqual(await texts(tab, "[aria-current=page]"), ["4"])
  },

  async "quick taps on controls that are side by side all count"(tab) {
    const beads = ["A on stand 1", "B on stand 2"].map(glass => named(`${glass} blocks red`))
    assert.equal(await rowAfter(tab, [...beads, named("Remove D on stand 4")], 150), "C")
  },

  async "in one place, a tap counts once half a second has passed since the last that did"(tab) {
    assert.equal(await rowAfter(tab, Array(4).fill(".rack .remove"), 275), "CD")
  },
})
