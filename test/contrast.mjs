#!/usr/bin/env node
// The page with the browser's forced colors, as in Windows' contrast themes.
import assert from "node:assert/strict"
import { after, test } from "node:test"
import { openTab, quit } from "./chromium.mjs"
import { look } from "./pixels.mjs"
import { click, cut, openKeptRun } from "./player.mjs"

after(quit)

// On a run's Wednesday, coin 3 has rung false, and then coins 1, 2 and 4–6 have rung true.
async function openWednesday(theme) {
  const tab = await openTab()
  await tab.resize(1280, 1000, 2)
  const features = [{ name: "forced-colors", value: "active" }, { name: "prefers-color-scheme", value: theme }]
  await tab.send("Emulation.setEmulatedMedia", { features })
  await openKeptRun(tab, { purse: 2, fakes: [3, 8], handfuls: [[3, 1]] })
  await cut(tab, 1, 5)
  await tab.wait(2000)
  return tab
}

const faint = parts => parts.filter(part => part.contrast < 4.5).map(part => `${part.name}: ${part.contrast.toFixed(1)}`)
const contrastOf = (one, other) => Math.max(one.lightness / other.lightness, other.lightness / one.lightness)

for (const theme of ["light", "dark"]) {
  test(`a ${theme} theme shows a run's figures, the till roll's numbers and that half speed is on`, async () => {
    const tab = await openWednesday(theme)
    const snail = async () => (await look(tab, ".tools")).shapes.find(shape => shape.name === "Half speed")
    const off = await snail()
    await click(tab, "[aria-label='Half speed']")
    const on = await snail()

    const { words } = await look(tab)
    const numbers = Array.from({ length: 10 }, (_, coin) => `${coin + 1}`)
    const wanted = ["drops left", "1/2", "exposed", "Your run", "Week 1 · Wednesday", ...numbers]
    assert.deepEqual(wanted.filter(name => !words.some(word => word.name === name)), [])
    assert.deepEqual(faint([on, off, ...words.filter(word => wanted.includes(word.name))]), [])
    assert.ok(contrastOf(on, off) >= 2)
    await tab.close()
  })
}
