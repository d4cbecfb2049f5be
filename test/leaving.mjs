#!/usr/bin/env node
// Leaving the window or the page, with Chromium's own question and Back button. A page test's tab
// always agrees to leave.
import assert from "node:assert/strict"
import { after, test } from "node:test"
import { openTab, quit } from "./chromium.mjs"
import { answer, chooseDay, cut, gather, leave, letGo, openRun, reload, tillRoll } from "./player.mjs"

after(quit)

async function openThursday() {
  const tab = await openTab()
  await chooseDay(tab, "Thursday")
  return tab
}

async function expectShutAndEmpty(tab) {
  assert.deepEqual(await tab.texts(".trap.open"), [])
  assert.deepEqual(await tab.texts("#trap"), ["Hold to open the trapSpace"])
}

test("moving to another window with Space held costs no drop", async () => {
  const tab = await openThursday()
  await cut(tab, 6, 2)
  await cut(tab, 9, 2)
  const roll = await tillRoll(tab)
  assert.equal(roll.length, 2)
  await gather(tab, 11, 2)

  // The page still shows, and never hears that Space was let go.
  await tab.run(`dispatchEvent(new FocusEvent("blur"))`)
  await tab.wait(10_000)
  await expectShutAndEmpty(tab)

  await tab.run(`dispatchEvent(new FocusEvent("focus"))`)
  await tab.space("keyDown")
  await letGo(tab)
  assert.deepEqual(await tillRoll(tab), roll)
})

const waysOut = {
  reloading: reload,
  "closing the tab": tab => tab.send("Page.close"),
  "going to another page": tab => tab.run(`setTimeout(() => location.assign("/coin.svg"))`),
}

for (const [name, wayOut] of Object.entries(waysOut)) {
  test(`${name} asks, and staying keeps the round and empties the pan`, async () => {
    const tab = await openThursday()
    await cut(tab, 1, 3)
    const [roll, cleared] = [await tillRoll(tab), await tab.texts(".machine .coin.good")]
    assert.equal(roll.length, 1)
    await gather(tab, 6, 2)
    await answer(tab, wayOut, { leaves: false })
    await letGo(tab)
    await expectShutAndEmpty(tab)
    assert.deepEqual(await tab.texts(".day[aria-current=true] strong"), ["Thursday"])
    assert.deepEqual([await tillRoll(tab), await tab.texts(".machine .coin.good")], [roll, cleared])
  })
}

test("a reload asks while the first handful falls, and it lands once", async () => {
  const tab = await openTab()
  await gather(tab, 1, 4)
  await tab.space("keyUp")
  await answer(tab, reload, { leaves: false })
  await tab.wait(2000)
  const roll = await tillRoll(tab)
  const rangTrue = roll[0] === "A true ring from coins 1–4."
  assert.deepEqual(roll, [`A ${rangTrue} ring from coins 1–4.`])
  assert.equal((await tab.texts(".machine .coin.good")).join(), rangTrue ? "1,2,3,4" : "5,6,7,8")
})

test("a reload from a run asks nothing, and the falling handful has landed once", async () => {
  const tab = await openRun()
  await gather(tab, 1, 4)
  await tab.space("keyUp")
  await leave(tab, reload)
  await tab.waitFor(".stock .figure", "7")
  await tab.wait(2000)
  assert.equal((await tillRoll(tab)).length, 1)
})

test("a page that Back brings out of memory has caught up with another tab", async () => {
  const tab = await openRun()
  await cut(tab, 1, 4)
  await tab.run("window.isSamePage = true")
  await leave(tab, waysOut["going to another page"])

  const other = await openTab({ beside: tab })
  await cut(other, 5, 2)
  await tab.send("Page.bringToFront")
  await Promise.all([tab.next("Page.frameNavigated"), tab.run("setTimeout(() => history.back())")])
  assert.equal(await tab.run("window.isSamePage"), true)
  await tab.waitFor(".stock .figure", "6")
  assert.deepEqual(await tillRoll(tab), await tillRoll(other))
})
