#!/usr/bin/env node
// The page with the browser's forced colors, as in Windows' contrast themes.
import assert from "node:assert/strict"
import { after, test } from "node:test"
import { fillStorage, openTab, quit } from "./chromium.mjs"
import { look } from "./pixels.mjs"
import { boxesOf, chooseDay, click, cut, dayButton, gather, letGo, openKeptRun, solve } from "./player.mjs"

after(quit)

// On a run's Wednesday, coin 3 has rung false, and then coins 1, 2 and 4–6 have rung true.
async function openWednesday(theme) {
  const tab = await openTab()
  await tab.resize(1280, 1000, 2)
  const features = [{ name: "forced-colors", value: "active" }, { name: "prefers-color-scheme", value: theme }]
  await tab.send("Emulation.setEmulatedMedia", { features })
  await openKeptRun(tab, { day: "Wednesday", fakes: [3, 8], handfuls: [[3, 1]] })
  await cut(tab, 1, 5)
  await tab.wait(2000)
  return tab
}

async function pointAt(tab, selector) {
  const [{ x, y, width, height }] = await boxesOf(tab, selector)
  await tab.send("Input.dispatchMouseEvent", { type: "mouseMoved", x: x + width / 2, y: y + height / 2 })
}

const faint = parts => parts.filter(part => part.contrast < 4.5).map(part => `${part.name}: ${part.contrast.toFixed(1)}`)
const contrastOf = (one, other) => Math.max(one.lightness / other.lightness, other.lightness / one.lightness)

for (const theme of ["light", "dark"]) {
  test(`a ${theme} theme shows a run's figures, the till roll's numbers and that half speed is on`, async () => {
    const tab = await openWednesday(theme)
    const halfSpeed = async () => (await look(tab, ".tools", "[aria-label='Half speed'], [aria-label='Half speed'] svg")).shapes
    const [off, snailOff] = await halfSpeed()
    await click(tab, "[aria-label='Half speed']")
    const [on, snailOn] = await halfSpeed()

    const { words } = await look(tab)
    const numbers = Array.from({ length: 10 }, (_, coin) => `${coin + 1}`)
    const wanted = ["drops left", "1/2", "exposed", "Your run", "Week 1 · Wednesday", ...numbers]
    assert.deepEqual(wanted.filter(name => !words.some(word => word.name === name)), [])
    assert.deepEqual(faint([snailOn, snailOff, ...words.filter(word => wanted.includes(word.name))]), [])
    assert.ok(contrastOf(on, off) >= 2)
    await tab.close()
  })

  test(`in a ${theme} theme, every word, figure and picture on every screen can be made out`, async () => {
    const tab = await openWednesday(theme), found = []
    async function read(screen, within) {
      const { words, shapes } = await look(tab, within)
      assert.ok(words.length > 0)
      found.push(...faint([...words, ...shapes]).map(part => `${screen}: ${part}`))
    }

    await click(tab, "[aria-label=Mute]")
    await pointAt(tab, ".run")
    await gather(tab, 7, 2)
    await read("gathering")
    await letGo(tab)
    for (let drop = 0; drop < 5; drop++) await cut(tab, 1, 1)
    await tab.wait(2000)
    await read("running out")

    // Taking a picture at double size can jog the pointer, which would close the tooltip.
    await tab.resize(1280, 1000)
    await pointAt(tab, "[aria-label=Mute]")
    await tab.waitFor(":popover-open [role=tooltip] kbd", "M")
    await read("a tooltip", ".floating-panel, .tools")
    await solve(tab)
    await pointAt(tab, ".next-steps .primary")
    await tab.waitFor(":popover-open [role=tooltip]", undefined)
    await tab.resize(1280, 1000, 2)
    await read("a solved purse")
    await click(tab, ".end-run")
    await read("a question", "dialog[open]")
    await click(tab, ".confirm-buttons .primary")
    await tab.waitFor(".takings th", "Week")
    await read("closing time", "main > :is(.front, .till, .week), .sign")
    await click(tab, "[aria-label=Help]")
    await read("the help", "dialog[open]")
    await click(tab, ".help .primary")

    await chooseDay(tab, "Monday")
    await solve(tab)
    await read("a solved day")
    await chooseDay(tab, "Sunday")
    await click(tab, "[aria-label=Hint]")
    await pointAt(tab, await dayButton(tab, "Monday"))
    await read("a hint on Sunday")
    await tab.run(`localStorage.clear(); (${fillStorage})()`)
    await click(tab, "[aria-label=Mute]")
    await click(tab, ".run")
    await tab.waitFor(".unsaved", " · Not saved")
    await read("notices", "#notices, .toasts, .plate")
    assert.deepEqual(found, [])
    await tab.close()
  })

  test(`a ${theme} theme sets apart the chosen day, each setting that's on, and the till roll's marks`, async () => {
    const tab = await openWednesday(theme)
    const shapes = async selector => (await look(tab, "main", selector)).shapes
    const [good, , fake, , , , unknown] = await shapes(".heading circle")
    for (const pair of [[good, fake], [good, unknown], [fake, unknown]]) assert.ok(contrastOf(...pair) >= 1.3)

    // Smaller pictures are quicker, and do for whole buttons.
    await tab.resize(1000, 700)
    for (const button of [await dayButton(tab, "Monday"), ".run", "[aria-label=Mute]", "[aria-label='Half speed']"]) {
      const [before] = await shapes(button)
      await click(tab, button)
      assert.ok(contrastOf(before, (await shapes(button))[0]) >= 2, button)
    }
    await tab.close()
  })
}
