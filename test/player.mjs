// What a player does and sees, for the scripts.
export const phones = [[390, 750], [360, 640], [640, 360]]

export async function gather(tab, first, size) {
  await tab.waitFor(".coin.next", `${first}`)
  await tab.space("keyDown")
  await tab.waitFor("#trap", `Let go to drop ${size} ${size === 1 ? "coin" : "coins"}`)
}

export async function letGo(tab) {
  await tab.space("keyUp")
  await tab.wait(400)
}

export async function cut(tab, first, size) {
  await gather(tab, first, size)
  await letGo(tab)
}

export const tillRoll = tab => tab.texts(".receipt li svg")

// Drops each coin that's still unmarked by itself, until the purse is solved.
export async function solve(tab) {
  for (let suspect; (suspect = (await tab.texts(".machine .coin.unknown"))[0]); ) await cut(tab, suspect, 1)
  await tab.wait(2000)
}

export const boxesOf = (tab, selector) =>
  tab.run(`[...document.querySelectorAll("${selector}")].map(it => it.getBoundingClientRect().toJSON())`)

export const overlap = (a, b) => a.left < b.right && b.left < a.right && a.top < b.bottom && b.top < a.bottom

// Touches the screen where the element's middle is, whatever is on top there, and never scrolls.
export async function touch(tab, selector, whileHeld = () => {}) {
  const [{ x, y, width, height }] = await boxesOf(tab, selector)
  await tab.send("Input.dispatchTouchEvent", { type: "touchStart", touchPoints: [{ x: x + width / 2, y: y + height / 2 }] })
  await whileHeld()
  await tab.send("Input.dispatchTouchEvent", { type: "touchEnd", touchPoints: [] })
}

export async function click(tab, selector) {
  await tab.run(`document.querySelector("${selector}").click()`)
  await tab.wait(100)
}

// Opens a run that has come this far, having taken par on each earlier purse of its first week.
export async function openKeptRun(tab, { purse, fakes, handfuls }) {
  const [pars, coinCount] = [[3, 4, 6, 7, 8, 11, 15], [8, 16, 10, 14, 20, 19, 24][purse]]
  const run = {
    id: 1,
    solved: pars.slice(0, purse).map(par => ({ paid: par, took: par })),
    fakes: Array.from({ length: coinCount }, (_, coin) => fakes.includes(coin + 1)),
    handfuls: handfuls.map(([first, size]) => ({ first: first - 1, size, coin_count: coinCount })),
    drops_left: 5 + pars[purse] - handfuls.length,
    was_ended: false,
  }
  await tab.run(`localStorage.setItem("r2", '${JSON.stringify(run)}')`)
  await Promise.all([tab.next("Page.loadEventFired"), tab.run("setTimeout(() => location.reload())")])
  await tab.waitFor(".stock .figure", `${run.drops_left}`)
}
