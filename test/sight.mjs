#!/usr/bin/env node
// That the game stays in sight and in reach. A page test can't say so, since it scrolls to whatever it presses.
import assert from "node:assert/strict"
import { after, test } from "node:test"
import { fillStorage, openTab, quit, refuseStorage } from "./chromium.mjs"
import { solve, tillRoll, touch } from "./player.mjs"

after(quit)

const phones = [[390, 750], [360, 640], [640, 360]]
const unsavedChange = "Your changes couldn't be saved on this device."

for (const [storage, spoil] of Object.entries({ full: fillStorage, refused: refuseStorage })) {
  for (const [width, height] of [...phones, [1280, 800]]) {
    test(`with storage ${storage} at ${width} × ${height}, a notice keeps no finger from playing`, async () => {
      const tab = await openTab({ script: `(${spoil})()` })
      await tab.resize(width, height)
      await touch(tab, "[aria-label='Half speed']")
      await tab.waitFor("[role=alert] span", unsavedChange)
      await tab.waitFor(".coin.next", "1")
      await touch(tab, "#trap", () => tab.waitFor("#trap", "Let go to drop 4 coins"))
      await tab.waitFor(".tally:last-child .figure", "1")
      assert.match((await tillRoll(tab)).join(), /^A \w+ ring from coins 1–4\.$/)

      await solve(tab)
      assert.equal((await tab.texts("[role=alert] span"))[0], unsavedChange)
      await touch(tab, ".next-steps .primary")
      await tab.waitFor(".reading", "Tuesday")
      await tab.close()
    })
  }
}
