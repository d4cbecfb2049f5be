#!/usr/bin/env node
// What a page test's tab can't do, tried on the built site in a real Chromium.
import assert from "node:assert/strict"
import { after, test } from "node:test"
import { openTab, quit } from "./chromium.mjs"

after(quit)

async function openThursday() {
  const tab = await openTab()
  await tab.run(`document.querySelectorAll(".day")[3].click()`)
  await tab.waitFor(".reading", "Thursday")
  return tab
}

async function gather(tab, first, size) {
  await tab.waitFor(".coin.next", `${first}`)
  await tab.space("keyDown")
  await tab.waitFor("#trap", `Let go to drop ${size} coins`)
}

async function letGo(tab) {
  await tab.space("keyUp")
  await tab.wait(400)
}

async function cut(tab, first, size) {
  await gather(tab, first, size)
  await letGo(tab)
}

const tillRoll = tab => tab.texts(".receipt li svg")

async function expectShutAndEmpty(tab) {
  assert.deepEqual(await tab.texts(".trap.open"), [])
  assert.deepEqual(await tab.texts("#trap"), ["Hold to open the trapSpace"])
}

test("moving to another window with Space held costs no drop", async () => {
  const tab = await openThursday()
  await cut(tab, 6, 2)
  await cut(tab, 9, 2)
  const roll = await tillRoll(tab)
  assert.equal(roll.length, 2)
  await gather(tab, 11, 2)

  // The page still shows, and never hears that Space was let go.
  await tab.run(`dispatchEvent(new FocusEvent("blur"))`)
  await tab.wait(10_000)
  await expectShutAndEmpty(tab)

  await tab.run(`dispatchEvent(new FocusEvent("focus"))`)
  await tab.space("keyDown")
  await letGo(tab)
  assert.deepEqual(await tillRoll(tab), roll)
})
