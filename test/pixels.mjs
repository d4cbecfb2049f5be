// Measures what's on the screen from pictures of it, so that it doesn't matter how a color got there.

// The rest of these run in the page. An endless animation stops at its far end, where a lamp is dimmest.
function stopAnimations() {
  for (const animation of document.getAnimations()) {
    const { iterations, duration } = animation.effect.getTiming()
    if (iterations === Infinity) animation.pause(), (animation.currentTime = duration)
    else animation.finish()
  }
}

function setDrawingsHidden(isHidden) {
  const sheet = new CSSStyleSheet()
  sheet.replaceSync("text, button svg, .receipt svg > * { visibility: hidden !important }")
  document.adoptedStyleSheets = isHidden ? [sheet] : []
}

async function compare(pictures, within, shapes) {
  const [inked, bare] = await Promise.all(pictures.map(async picture => {
    const bitmap = await createImageBitmap(new Blob([Uint8Array.fromBase64(picture)]))
    const canvas = new OffscreenCanvas(bitmap.width, bitmap.height).getContext("2d", { willReadFrequently: true })
    canvas.drawImage(bitmap, 0, 0)
    return canvas
  }))
  const linear = level => (level <= 10 ? level / 255 / 12.92 : ((level / 255 + 0.055) / 1.055) ** 2.4)

  function lightsIn(canvas, { x, y, width, height }) {
    const { data } = canvas.getImageData(...[x, y, width, height].map(length => Math.max(1, length * devicePixelRatio)))
    const light = at => 0.05 + 0.2126 * linear(data[at]) + 0.7152 * linear(data[at + 1]) + 0.0722 * linear(data[at + 2])
    return Array.from({ length: data.length / 4 }, (_, pixel) => light(4 * pixel))
  }

  // What's behind a drawing is seen by hiding it. Behind other text is the commonest color.
  function measure(name, box, element) {
    const ink = lightsIn(inked, box)
    const [commonest] = [...Map.groupBy(ink, light => light).values()].sort((a, b) => b.length - a.length)[0]
    const ground = element instanceof SVGElement ? lightsIn(bare, box) : ink.map(() => commonest)
    return {
      name,
      contrast: ink.reduce((most, light, at) => Math.max(most, light / ground[at], ground[at] / light), 1),
      lightness: ink.reduce((sum, light) => sum + light) / ink.length,
    }
  }

  const words = []
  for (const walker = document.createTreeWalker(document.body, NodeFilter.SHOW_TEXT); walker.nextNode(); ) {
    const [{ data, parentElement }, range] = [walker.currentNode, new Range()]
    range.selectNode(walker.currentNode)
    const box = range.getBoundingClientRect()
    if (data.trim() && box.width > 1 && parentElement.closest(within) && !parentElement.closest(".sr-only")) {
      words.push(measure(data.trim(), box, parentElement))
    }
  }
  const drawn = [...document.querySelectorAll(`:is(${within}) :is(${shapes})`)]
  return { words, shapes: drawn.map(it => measure(it.closest("[aria-label]")?.ariaLabel, it.getBoundingClientRect(), it)) }
}

// For each piece of text `within` an element, and each of its `shapes`, gives the contrast of its ink
// with what's behind it, and how light it is on the whole.
export async function look(tab, within = "body", shapes = "button:enabled > svg, .receipt li svg") {
  const pictures = []
  await tab.run(`(${stopAnimations})()`)
  for (const isHidden of [false, true]) {
    await tab.run(`(${setDrawingsHidden})(${isHidden})`)
    pictures.push((await tab.send("Page.captureScreenshot", { optimizeForSpeed: true })).data)
  }
  await tab.run(`(${setDrawingsHidden})(false)`)
  return tab.run(`(${compare})(...${JSON.stringify([pictures, within, shapes])})`)
}
