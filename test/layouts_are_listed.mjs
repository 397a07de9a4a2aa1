#!/usr/bin/env node
// The widths in layouts.json are just those in the style sheets, so the tests miss no layout.
import assert from "node:assert/strict"
import { readFileSync, readdirSync } from "node:fs"
import layouts from "../site/src/layouts.json" with { type: "json" }

const sheets = readdirSync("site/src").filter(name => name.endsWith(".css"))
const styles = ["../style.css", ...sheets].map(name => readFileSync(`site/src/${name}`, "utf8"))
const conditions = styles.join("").match(/@media[^{]*/g).join("").match(/\([^)]*width[^)]*\)/g)
const inSheets = conditions.join("").match(/[\d.]+/g).map(Number)
const listed = [...layouts.upright, ...layouts.sideways].map(layout => layout.from_rem)

assert.deepEqual(new Set([0, ...inSheets]), new Set(listed))
