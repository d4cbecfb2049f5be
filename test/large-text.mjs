#!/usr/bin/env node
// The page with the browser's text made larger, which a page test can't do.
import assert from "node:assert/strict"
import { after, test } from "node:test"
import { openTab, quit } from "./chromium.mjs"
import { boxesOf, chooseDay, click, cut, gather, letGo, openKeptRun, overlap, phones, solve } from "./player.mjs"

after(quit)

const newsSize = tab => tab.run(`parseFloat(getComputedStyle(document.querySelector(".news")).fontSize)`)

async function isInSight(tab) {
  const [width, height] = await tab.run("[document.documentElement.clientWidth, innerHeight]")
  const parts = await boxesOf(tab, ".rail, .channel, .news, .front button")
  return parts.every(part => part.left >= 0 && part.right <= width && part.top >= 0 && part.bottom <= height)
}

for (const [width, height] of phones) {
  test(`with text of 24 pixels at ${width} × ${height}, Monday's wheel and buttons show together`, async () => {
    const tab = await openTab()
    await tab.resize(width, height)
    const usualSize = await newsSize(tab)
    await tab.setTextSize(24)
    assert.equal(await newsSize(tab), 1.5 * usualSize)
    assert.ok(await isInSight(tab), "at the start")
    await cut(tab, 1, 4)
    assert.ok(await isInSight(tab), "after a drop")
    await solve(tab)
    assert.deepEqual(await tab.texts(".front button"), ["Monday again", "On to Tuesday"])
    assert.ok(await isInSight(tab), "once it's solved")
    assert.equal(await tab.run("scrollY"), 0)
    await tab.close()
  })
}

async function misfits(tab, screen) {
  const found = []
  for (const textSize of [16, 18, 20, 22, 24]) {
    await tab.setTextSize(textSize)
    for (const [width, height] of [...phones, [750, 390], [1280, 800], [1400, 800]]) {
      await tab.resize(width, height)
      await tab.run("scrollTo(0, 0)")
      const parts = await boxesOf(tab, "h1, .tools button, .machine, .news, .front button, .till, .week")
      const isCovered = parts.some(part => parts.some(other => other !== part && overlap(part, other)))
      const spills = await tab.run(`[...document.querySelectorAll("html, header, .news, .front button")]
        .some(it => it.scrollWidth > it.clientWidth || (it.matches("button") && it.scrollHeight > it.clientHeight))`)
      const fits = (await isInSight(tab)) && !isCovered && !spills && (await newsSize(tab)) >= textSize
      if (!fits) found.push(`${screen}, at ${width} × ${height} with text of ${textSize}`)
    }
  }
  return found
}

// No drop can say more than this: a handful with three empty places, and two lists of four parts.
const longestRing = "A false ring from coins 10–12, 14–16, 18–20, 22–24, 1 and 2."
const longestLesson = "That clears coins 10–12, 14–16, 18–20 and 22–24, and exposes coins 13, 17, 21 and 23!"

test("the wheel, the sentence and the buttons show together on every screen, with text of up to 24 pixels", async () => {
  const tab = await openTab()
  await openKeptRun(tab, { day: "Tuesday", fakes: [3], handfuls: [] })
  const found = await misfits(tab, "a new purse")
  await gather(tab, 4, 12)
  found.push(...(await misfits(tab, "gathering")))
  await letGo(tab)
  await solve(tab)
  found.push(...(await misfits(tab, "a solved purse")))

  // Wednesday has the longest name, and a hint makes the verdict longer.
  await chooseDay(tab, "Wednesday")
  await click(tab, "[aria-label=Hint]")
  await solve(tab)
  assert.deepEqual(await tab.texts(".front button"), ["Wednesday again", "On to Thursday"])
  found.push(...(await misfits(tab, "a solved day")))

  await click(tab, ".run")
  await click(tab, ".end-run")
  await click(tab, ".confirm-buttons .primary")
  await tab.waitFor(".sign .closed", "CLOSED")
  found.push(...(await misfits(tab, "closing time")))

  await chooseDay(tab, "Sunday")
  await tab.run(`document.querySelector(".news").replaceChildren(
    Object.assign(document.createElement("strong"), { textContent: "${longestRing}" }), " ${longestLesson}")`)
  found.push(...(await misfits(tab, "the longest news")))
  await tab.run(`document.querySelector(".news").style.letterSpacing = "0.08em"`)
  found.push(...(await misfits(tab, "the longest news in a wider typeface")))
  assert.deepEqual(found, [])
  await tab.close()
})
