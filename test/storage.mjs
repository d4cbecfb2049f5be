#!/usr/bin/env node
// A run in a browser whose storage is refused or really full, which a page test can only imitate.
import assert from "node:assert/strict"
import { after, test } from "node:test"
import { fillStorage, openTab, quit, refuseStorage } from "./chromium.mjs"
import { answer, cut, leave, openRun, reload, saveRun, tillRoll } from "./player.mjs"

after(quit)

test("a browser that refuses all storage plays a run, and staying at its question keeps it", async () => {
  const tab = await openRun({ script: `(${refuseStorage})()` })
  await cut(tab, 1, 4)
  await answer(tab, reload, { leaves: false })
  await cut(tab, 5, 2)
  assert.deepEqual(await tab.texts(".stock .figure, .plate"), ["6", "Week 1 · Score 0 · Not saved"])
})

test("a run plays on if the browser begins to refuse storage in the middle of it", async () => {
  const tab = await openRun()
  await cut(tab, 1, 4)
  await tab.run(`for (const method of ["getItem", "setItem", "removeItem"]) {
    Storage.prototype[method] = () => { throw new DOMException("denied", "SecurityError") }
  }`)
  await cut(tab, 5, 2)
  assert.deepEqual(await tab.texts(".stock .figure, .plate"), ["6", "Week 1 · Score 0 · Not saved"])
  await answer(tab, reload, { leaves: false })
})

test("an older page's run is carried over and kept, even if storage is full to the last character", async () => {
  const tab = await openTab()
  await saveRun(tab, "run", { day: "Monday", fakes: [3], handfuls: [[1, 4]] })
  await tab.run(`(${fillStorage})()`)
  for (let visit = 0; visit < 2; visit++) {
    await leave(tab, reload)
    await tab.waitFor(".stock .figure", "7")
    assert.deepEqual(await tab.texts(".plate, .toast"), ["Week 1 · Score 0"])
    assert.deepEqual(await tillRoll(tab), ["A false ring from coins 1–4."])
    assert.equal(await tab.run(`localStorage.getItem("run")`), null)
  }
})
