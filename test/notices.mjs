#!/usr/bin/env node
// That notices leave the game in reach. A page test can't say so, since it scrolls to whatever it presses.
import assert from "node:assert/strict"
import { after, test } from "node:test"
import { fillStorage, openTab, quit, refuseStorage } from "./chromium.mjs"
import { boxesOf, click, overlap, phones, solve, tillRoll, touch } from "./player.mjs"

after(quit)

const unsavedChange = "Your changes couldn't be saved on this device."

for (const [storage, spoil] of Object.entries({ full: fillStorage, refused: refuseStorage })) {
  for (const [width, height] of [...phones, [1280, 800]]) {
    test(`with storage ${storage} at ${width} × ${height}, a notice keeps no finger from playing`, async () => {
      const tab = await openTab({ script: `(${spoil})()` })
      await tab.resize(width, height)
      await touch(tab, "[aria-label='Half speed']")
      await tab.waitFor("[role=alert] span", unsavedChange)
      await tab.waitFor(".coin.next", "1")
      await touch(tab, "#trap", () => tab.waitFor("#trap", "Let go to drop 4 coins"))
      await tab.waitFor(".tally:last-child .figure", "1")
      assert.match((await tillRoll(tab)).join(), /^A \w+ ring from coins 1–4\.$/)

      await solve(tab)
      assert.deepEqual(await tab.texts("[role=alert] span"), [unsavedChange])
      await touch(tab, ".next-steps .primary")
      await tab.waitFor(".reading", "Tuesday")
      await tab.close()
    })
  }
}

// These include both sides of each change of layout.
const windows = [...phones, ...[320, 479, 480, 667, 896, 897, 1280].flatMap(width => [300, 512, 513, 900].map(height => [width, height]))]

// Whatever floats over the page, whoever draws it.
const floating = ":popover-open:has(*)"

async function windowsWhereSomethingIsCovered(tab) {
  const covered = []
  for (const [width, height] of windows) {
    await tab.resize(width, height)
    for (const scrolled of [300, 150, 0]) {
      await tab.run(`scrollTo(0, ${scrolled})`)
      const notices = await boxesOf(tab, floating)
      const parts = await boxesOf(tab, ".arrow, .front button, .tools button")
      assert.equal(notices.length, 2)
      if (notices.some(notice => [...parts, ...notices].some(other => other !== notice && overlap(notice, other)))) {
        covered.push(`${width} × ${height}, scrolled by ${scrolled}`)
      }
    }
  }
  return covered
}

// Starts a run with storage refused. Its notice never times out, and Stet's own comes beside it.
async function openWithBothNotices() {
  const tab = await openTab({ script: `(${refuseStorage})()` })
  await tab.run(`{
    const wait = setTimeout
    window.setTimeout = (callback, delay) => delay > 5000 ? 0 : wait(callback, delay)
  }`)
  await click(tab, "[aria-label=Mute]")
  await click(tab, ".run")
  await tab.waitFor("[role=alert] span", unsavedChange)
  return tab
}

test("no number of notices covers the arrow, a button or each other, in any window or however it's scrolled", async () => {
  const tab = await openWithBothNotices()
  assert.deepEqual(await windowsWhereSomethingIsCovered(tab), [])
  await solve(tab)
  await tab.run(`for (const notice of document.querySelectorAll("[role=alert], .toast")) {
    for (let copies = 0; copies < 9; copies++) notice.after(notice.cloneNode(true))
  }`)
  assert.deepEqual(await windowsWhereSomethingIsCovered(tab), [])
  await tab.setTextSize(24)
  assert.deepEqual(await windowsWhereSomethingIsCovered(tab), [])
  await tab.close()
})

test("a notice can be read whole when it comes, even if the page was scrolled", async () => {
  for (const [width, height, textSize] of phones.flatMap(phone => [[...phone, 16], [...phone, 24]])) {
    const tab = await openTab({ script: `(${refuseStorage})()` })
    await tab.resize(width, height)
    await tab.setTextSize(textSize)
    for (const cause of ["[aria-label=Mute]", ".run"]) {
      await tab.run("scrollTo(0, 200)")
      await click(tab, cause)
      await tab.waitFor("[role=alert] span", unsavedChange)
      for (const list of await boxesOf(tab, floating)) assert.ok(list.top >= 0 && list.bottom <= height)
      assert.ok(await tab.run(`[...document.querySelectorAll("${floating}")].every(it => it.scrollHeight <= it.clientHeight)`))
    }
    assert.equal((await boxesOf(tab, floating)).length, 2)
    await tab.close()
  }
})
