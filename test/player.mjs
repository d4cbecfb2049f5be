// What a player does and sees, for the scripts.
import assert from "node:assert/strict"
import { openTab } from "./chromium.mjs"

export const phones = [[390, 750], [360, 640], [640, 360]]

export async function gather(tab, first, size) {
  await tab.waitFor(".coin.next", `${first}`)
  await tab.space("keyDown")
  await tab.waitFor("#trap", `Let go to drop ${size} ${size === 1 ? "coin" : "coins"}`)
}

export async function letGo(tab) {
  await tab.space("keyUp")
  await tab.wait(400)
}

export async function cut(tab, first, size) {
  await gather(tab, first, size)
  await letGo(tab)
}

export const tillRoll = tab => tab.texts(".receipt li svg")

// Drops each coin that's still unmarked by itself, until the purse is solved.
export async function solve(tab) {
  for (let suspect; (suspect = (await tab.texts(".machine .coin.unknown"))[0]); ) await cut(tab, suspect, 1)
  await tab.wait(2000)
}

export const boxesOf = (tab, selector) =>
  tab.run(`[...document.querySelectorAll("${selector}")].map(it => it.getBoundingClientRect().toJSON())`)

export const overlap = (a, b) => a.left < b.right && b.left < a.right && a.top < b.bottom && b.top < a.bottom

// Touches the screen where the element's middle is, whatever is on top there, and never scrolls.
export async function touch(tab, selector, whileHeld = () => {}) {
  const [{ x, y, width, height }] = await boxesOf(tab, selector)
  await tab.send("Input.dispatchTouchEvent", { type: "touchStart", touchPoints: [{ x: x + width / 2, y: y + height / 2 }] })
  await whileHeld()
  await tab.send("Input.dispatchTouchEvent", { type: "touchEnd", touchPoints: [] })
}

export async function click(tab, selector) {
  await tab.run(`document.querySelector("${selector}").click()`)
  await tab.wait(100)
}

// The selector for a day's button in the list.
export async function dayButton(tab, title) {
  const place = (await tab.texts(".day strong")).indexOf(title)
  assert.notEqual(place, -1, `the list has no ${title}`)
  return `.day:nth-child(${place + 1} of .day)`
}

export async function chooseDay(tab, title) {
  await click(tab, await dayButton(tab, title))
  await tab.waitFor(".reading", title)
}

export async function openRun(options) {
  const tab = await openTab(options)
  await click(tab, ".run")
  await tab.waitFor(".stock .figure", "8")
  return tab
}

export const reload = tab => tab.run("setTimeout(() => location.reload())")

// A question would stop the page from going, and the test would fail as it waited.
export const leave = (tab, wayOut) => Promise.all([tab.next("Page.loadEventFired"), wayOut(tab)])

// Fails unless the browser asks its own question.
export async function answer(tab, wayOut, { leaves }) {
  const asked = tab.next("Page.javascriptDialogOpening")
  const going = wayOut(tab)
  assert.equal((await asked).type, "beforeunload")
  await tab.send("Page.handleJavaScriptDialog", { accept: leaves })
  await going
}

const week = [
  { title: "Monday", coinCount: 8, par: 3 },
  { title: "Tuesday", coinCount: 16, par: 4 },
  { title: "Wednesday", coinCount: 10, par: 6 },
  { title: "Thursday", coinCount: 14, par: 7 },
  { title: "Friday", coinCount: 20, par: 8 },
  { title: "Saturday", coinCount: 19, par: 11 },
  { title: "Sunday", coinCount: 24, par: 15 },
]

// Saves a run that has come to this day of its first week, having taken par on each earlier one, and
// returns its drops left. Each handful is its first coin's number and its size. It has just the
// fields that the earliest runs had.
export async function saveRun(tab, key, { day, fakes, handfuls }) {
  const purse = week.findIndex(({ title }) => title === day)
  const { coinCount, par } = week[purse]
  const run = {
    id: 1,
    solved: week.slice(0, purse).map(earlier => ({ paid: earlier.par, took: earlier.par })),
    fakes: Array.from({ length: coinCount }, (_, coin) => fakes.includes(coin + 1)),
    handfuls: handfuls.map(([first, size]) => ({ first: first - 1, size, coin_count: coinCount })),
    drops_left: 5 + par - handfuls.length,
    was_ended: false,
  }
  await tab.run(`localStorage.setItem("${key}", '${JSON.stringify(run)}')`)
  return run.drops_left
}

export async function openKeptRun(tab, run) {
  const dropsLeft = await saveRun(tab, "r2", run)
  await leave(tab, reload)
  await tab.waitFor(".stock .figure", `${dropsLeft}`)
}
