// What a player does and sees, for the scripts.
export async function gather(tab, first, size) {
  await tab.waitFor(".coin.next", `${first}`)
  await tab.space("keyDown")
  await tab.waitFor("#trap", `Let go to drop ${size} ${size === 1 ? "coin" : "coins"}`)
}

export async function letGo(tab) {
  await tab.space("keyUp")
  await tab.wait(400)
}

export async function cut(tab, first, size) {
  await gather(tab, first, size)
  await letGo(tab)
}

export const tillRoll = tab => tab.texts(".receipt li svg")

// Drops each coin that's still unmarked by itself, until the purse is solved.
export async function solve(tab) {
  for (let suspect; (suspect = (await tab.texts(".machine .coin.unknown"))[0]); ) await cut(tab, suspect, 1)
  await tab.wait(2000)
}

export const boxesOf = (tab, selector) =>
  tab.run(`[...document.querySelectorAll("${selector}")].map(it => it.getBoundingClientRect().toJSON())`)

// Touches the screen where the element's middle is, whatever is on top there, and never scrolls.
export async function touch(tab, selector, whileHeld = () => {}) {
  const [{ x, y, width, height }] = await boxesOf(tab, selector)
  await tab.send("Input.dispatchTouchEvent", { type: "touchStart", touchPoints: [{ x: x + width / 2, y: y + height / 2 }] })
  await whileHeld()
  await tab.send("Input.dispatchTouchEvent", { type: "touchEnd", touchPoints: [] })
}
