#!/usr/bin/env node
// That the game stays in sight and in reach. A page test can't say so, since it scrolls to whatever it presses.
import assert from "node:assert/strict"
import { after, test } from "node:test"
import { fillStorage, openTab, quit, refuseStorage } from "./chromium.mjs"
import { boxesOf, click, cut, gather, letGo, openKeptRun, solve, tillRoll, touch } from "./player.mjs"

after(quit)

const phones = [[390, 750], [360, 640], [640, 360]]
const unsavedChange = "Your changes couldn't be saved on this device."
const setTextSize = (tab, standard) => tab.send("Page.setFontSizes", { fontSizes: { standard } })

for (const [storage, spoil] of Object.entries({ full: fillStorage, refused: refuseStorage })) {
  for (const [width, height] of [...phones, [1280, 800]]) {
    test(`with storage ${storage} at ${width} × ${height}, a notice keeps no finger from playing`, async () => {
      const tab = await openTab({ script: `(${spoil})()` })
      await tab.resize(width, height)
      await touch(tab, "[aria-label='Half speed']")
      await tab.waitFor("[role=alert] span", unsavedChange)
      await tab.waitFor(".coin.next", "1")
      await touch(tab, "#trap", () => tab.waitFor("#trap", "Let go to drop 4 coins"))
      await tab.waitFor(".tally:last-child .figure", "1")
      assert.match((await tillRoll(tab)).join(), /^A \w+ ring from coins 1–4\.$/)

      await solve(tab)
      assert.equal((await tab.texts("[role=alert] span"))[0], unsavedChange)
      await touch(tab, ".next-steps .primary")
      await tab.waitFor(".reading", "Tuesday")
      await tab.close()
    })
  }
}

// These include both sides of each change of layout.
const windows = [...phones, ...[320, 479, 480, 667, 896, 897, 1280].flatMap(width => [300, 512, 513, 900].map(height => [width, height]))]

// Whatever floats over the page, whoever draws it.
const floating = ":popover-open:has(*)"
const overlap = (a, b) => a.left < b.right && b.left < a.right && a.top < b.bottom && b.top < a.bottom

async function windowsWhereSomethingIsCovered(tab) {
  const covered = []
  for (const [width, height] of windows) {
    await tab.resize(width, height)
    for (const scrolled of [300, 150, 0]) {
      await tab.run(`scrollTo(0, ${scrolled})`)
      const notices = await boxesOf(tab, floating)
      const parts = await boxesOf(tab, ".arrow, .front button, .tools button")
      assert.equal(notices.length, 2)
      if (notices.some(notice => [...parts, ...notices].some(other => other !== notice && overlap(notice, other)))) {
        covered.push(`${width} × ${height}, scrolled by ${scrolled}`)
      }
    }
  }
  return covered
}

// Starts a run with storage refused. Its notice never times out, and Stet's own comes beside it.
async function openWithBothNotices() {
  const tab = await openTab({ script: `(${refuseStorage})()` })
  await tab.run(`{
    const wait = setTimeout
    window.setTimeout = (callback, delay) => delay > 5000 ? 0 : wait(callback, delay)
    for (const button of document.querySelectorAll(".run, [aria-label=Mute]")) button.click()
  }`)
  await tab.waitFor("[role=alert] span", unsavedChange)
  return tab
}

test("no number of notices covers the arrow, a button or each other, in any window or however it's scrolled", async () => {
  const tab = await openWithBothNotices()
  assert.deepEqual(await windowsWhereSomethingIsCovered(tab), [])
  await solve(tab)
  await tab.run(`for (const notice of document.querySelectorAll("[role=alert], .toast")) {
    for (let copies = 0; copies < 9; copies++) notice.after(notice.cloneNode(true))
  }`)
  assert.deepEqual(await windowsWhereSomethingIsCovered(tab), [])
  await setTextSize(tab, 24)
  assert.deepEqual(await windowsWhereSomethingIsCovered(tab), [])
  await tab.close()
})

test("a notice can be read whole when it comes, even if the page was scrolled", async () => {
  for (const [width, height, textSize] of phones.flatMap(phone => [[...phone, 16], [...phone, 24]])) {
    const tab = await openTab({ script: `(${refuseStorage})()` })
    await tab.resize(width, height)
    await setTextSize(tab, textSize)
    for (const cause of ["[aria-label=Mute]", ".run"]) {
      await tab.run(`scrollTo(0, 200); document.querySelector("${cause}").click()`)
      await tab.wait(100)
      for (const list of await boxesOf(tab, floating)) assert.ok(list.top >= 0 && list.bottom <= height)
      assert.ok(await tab.run(`[...document.querySelectorAll("${floating}")].every(it => it.scrollHeight <= it.clientHeight)`))
    }
    assert.equal((await boxesOf(tab, floating)).length, 2)
    await tab.close()
  }
})

const newsSize = tab => tab.run(`parseFloat(getComputedStyle(document.querySelector(".news")).fontSize)`)

async function isInSight(tab) {
  const [width, height] = await tab.run("[document.documentElement.clientWidth, innerHeight]")
  const parts = await boxesOf(tab, ".rail, .channel, .news, .front button")
  return parts.every(part => part.left >= 0 && part.right <= width && part.top >= 0 && part.bottom <= height)
}

for (const [width, height] of phones) {
  test(`with text of 24 pixels at ${width} × ${height}, Monday's wheel and buttons show together`, async () => {
    const tab = await openTab()
    await tab.resize(width, height)
    const usualSize = await newsSize(tab)
    await setTextSize(tab, 24)
    assert.equal(await newsSize(tab), 1.5 * usualSize)
    assert.ok(await isInSight(tab), "at the start")
    await cut(tab, 1, 4)
    assert.ok(await isInSight(tab), "after a drop")
    await solve(tab)
    assert.deepEqual(await tab.texts(".front button"), ["Monday again", "On to Tuesday"])
    assert.ok(await isInSight(tab), "once it's solved")
    assert.equal(await tab.run("scrollY"), 0)
    await tab.close()
  })
}

async function misfits(tab, screen) {
  const found = []
  for (const textSize of [16, 18, 20, 22, 24]) {
    await setTextSize(tab, textSize)
    for (const [width, height] of [...phones, [750, 390], [1280, 800], [1400, 800]]) {
      await tab.resize(width, height)
      await tab.run("scrollTo(0, 0)")
      const parts = await boxesOf(tab, "h1, .tools button, .machine, .news, .front button, .till, .week")
      const isCovered = parts.some(part => parts.some(other => other !== part && overlap(part, other)))
      const spills = await tab.run(`[...document.querySelectorAll("html, header, .news, .front button")]
        .some(it => it.scrollWidth > it.clientWidth || (it.matches("button") && it.scrollHeight > it.clientHeight))`)
      const fits = (await isInSight(tab)) && !isCovered && !spills && (await newsSize(tab)) >= textSize
      if (!fits) found.push(`${screen}, at ${width} × ${height} with text of ${textSize}`)
    }
  }
  return found
}

// No drop can say more than this: a handful with three empty places, and two lists of four parts.
const longestRing = "A false ring from coins 10–12, 14–16, 18–20, 22–24, 1 and 2."
const longestLesson = "That clears coins 10–12, 14–16, 18–20 and 22–24, and exposes coins 13, 17, 21 and 23!"

test("the wheel, the sentence and the buttons show together on every screen, with text of up to 24 pixels", async () => {
  const tab = await openTab()
  await openKeptRun(tab, { purse: 1, fakes: [3], handfuls: [] })
  const found = await misfits(tab, "a new purse")
  await gather(tab, 4, 12)
  found.push(...(await misfits(tab, "gathering")))
  await letGo(tab)
  await solve(tab)
  found.push(...(await misfits(tab, "a solved purse")))

  // Wednesday has the longest name, and a hint makes the verdict longer.
  await click(tab, ".day:nth-of-type(4)")
  await click(tab, "[aria-label=Hint]")
  await solve(tab)
  assert.deepEqual(await tab.texts(".front button"), ["Wednesday again", "On to Thursday"])
  found.push(...(await misfits(tab, "a solved day")))

  await click(tab, ".run")
  await click(tab, ".end-run")
  await click(tab, ".confirm-buttons .primary")
  await tab.waitFor(".sign .closed", "CLOSED")
  found.push(...(await misfits(tab, "closing time")))

  await click(tab, ".day:last-child")
  await tab.run(`document.querySelector(".news").replaceChildren(
    Object.assign(document.createElement("strong"), { textContent: "${longestRing}" }), " ${longestLesson}")`)
  found.push(...(await misfits(tab, "the longest news")))
  await tab.run(`document.querySelector(".news").style.letterSpacing = "0.08em"`)
  found.push(...(await misfits(tab, "the longest news in a wider typeface")))
  assert.deepEqual(found, [])
  await tab.close()
})
