// Judges what can be seen on a page from pictures of it, since a style may say one color and the
// browser paint another.

// These are WCAG's least contrasts for words and for shapes.
export const readable = 4.5
export const visible = 3

// Takes a picture of the window, and keeps it in the page as `pictures[name]`.
export async function photograph(page, name = "now") {
  await page.run(() => {
    for (const animation of document.getAnimations()) {
      if (animation instanceof CSSTransition) animation.finish()
      else animation.pause()
    }
  })

  const { data } = await page.send("Page.captureScreenshot", { optimizeForSpeed: true })
  await page.run(keep, { name, data })
}

async function keep(_, { name, data }) {
  const bitmap = await createImageBitmap(new Blob([Uint8Array.from(atob(data), c => c.charCodeAt())]))
  const pen = new OffscreenCanvas(bitmap.width, bitmap.height).getContext("2d")
  pen.drawImage(bitmap, 0, 0)

  // The luminance of each pixel that a box touches.
  const linear = byte => (byte < 11 ? byte / 3294 : ((byte / 255 + 0.055) / 1.055) ** 2.4)
  window.pictures ??= {}
  pictures[name] = ({ x, y, width, height }) => {
    const [left, top] = [Math.floor(x), Math.floor(y)]
    const size = [Math.max(1, Math.ceil(x + width) - left), Math.max(1, Math.ceil(y + height) - top)]
    const bytes = pen.getImageData(left, top, ...size).data
    return Array.from({ length: bytes.length / 4 }, (_, at) =>
      0.2126 * linear(bytes[4 * at]) + 0.7152 * linear(bytes[4 * at + 1]) + 0.0722 * linear(bytes[4 * at + 2]))
  }
}

export const contrast = (a, b) => (Math.max(a, b) + 0.05) / (Math.min(a, b) + 0.05)

// The luminance in each match, at a point that's these fractions of the way across and down it.
export function shades(page, selector, across = 0.5, down = 0.5) {
  return page.run((_, [selector, across, down]) =>
    [...document.querySelectorAll(selector)].map(element => {
      const { x, y, width, height } = element.getBoundingClientRect()
      return pictures.now({ x: x + across * width, y: y + down * height, width: 0, height: 0 })[0]
    }), [selector, across, down])
}

// The contrast between the lightest and darkest pixels in the first line of an element's own words.
export async function contrastOfWords(page, selector) {
  const pixels = await page.run((_, selector) => {
    const range = new Range()
    const nodes = [...document.querySelector(selector).childNodes]
    range.selectNode(nodes.find(node => node instanceof Text && node.data.trim()))
    const { x, y, width, height } = range.getClientRects()[0]
    return pictures.now({ x: x + 1, y: y + 2, width: width - 2, height: height - 4 })
  }, selector)
  return contrast(pixels.reduce((a, b) => Math.min(a, b)), pixels.reduce((a, b) => Math.max(a, b)))
}

// Hides the matches, and returns the contrast that a fifth of the changed pixels reach. The rest may
// be a blurred edge. The selector may end in a pseudo-element.
export async function contrastOfShape(page, selector) {
  await page.run((_, selector) => {
    document.adoptedStyleSheets = [new CSSStyleSheet()]
    document.adoptedStyleSheets[0].insertRule(`${selector} { visibility: hidden !important }`)
  }, selector)
  await photograph(page, "without")
  const changes = await page.run((_, selector) => {
    document.adoptedStyleSheets = []
    return [...document.querySelectorAll(selector.split("::")[0])].flatMap(element => {
      const { x, y, width, height } = element.getBoundingClientRect()
      const box = { x: x - 3, y: y - 3, width: width + 6, height: height + 6 }
      const without = pictures.without(box)
      return pictures.now(box).map((shade, at) => [shade, without[at]]).filter(([a, b]) => a !== b)
    })
  }, selector)
  const contrasts = changes.map(([a, b]) => contrast(a, b)).sort((a, b) => b - a)
  return contrasts[Math.floor(contrasts.length / 5)] ?? 1
}

// Returns a selector for each element that has words, and one for each kind of shape, apart from
// those that match `except`. A shape is an icon, a pseudo-element or an element that's empty.
export function allThatIsDrawn(page, except) {
  return page.run((_, except) => {
    const words = [], shapes = new Set()
    const nameOf = element => [element.localName, ...element.classList].join(".").replace(/.slot-\d/, "")
    for (const [index, element] of document.querySelectorAll("main *").entries()) {
      const { width, height } = element.getBoundingClientRect()
      if (!element.checkVisibility({ opacityProperty: true }) || Math.max(width, height) < 2) continue
      if (element.matches(except) || element.parentElement.closest(".glyph")) continue

      const kind = `${nameOf(element.parentElement)} ${nameOf(element)}`
      element.dataset.kind = kind
      element.dataset.index = index
      const selector = `[data-kind="${kind}"]`
      if ([...element.childNodes].some(node => node instanceof Text && node.data.trim())) {
        words.push(`${selector}[data-index="${index}"]`)
      } else if (element.childElementCount === 0 || element.matches(".glyph")) {
        shapes.add(selector)
      }

      for (const pseudo of ["::before", "::after"]) {
        if (getComputedStyle(element, pseudo).content !== "none") shapes.add(selector + pseudo)
      }
    }

    return { words, shapes: [...shapes] }
  }, except)
}
