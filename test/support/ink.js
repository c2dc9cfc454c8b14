// Runs in the page, and reads each button's colors from a screenshot, so it sees what a player does.

var unread = []

function pressable() {
  const front = document.querySelector(":modal") ?? document
  return [...front.querySelectorAll("button:enabled, a[href], summary")]
}

function labelOf(button) { return button.ariaLabel ?? button.textContent }

async function press(label) {
  pressable().find(button => labelOf(button) == label).click()
  await new Promise(requestAnimationFrame)
}

function showNextUnread() {
  if (unread.length == 0) return false
  unread[0].scrollIntoView({ block: "nearest" })
  if (!isInView(unread[0])) throw Error(`${labelOf(unread[0])} can't be brought into view`)
  return true
}

function isInView(button) {
  const { x, width, top, bottom } = button.getBoundingClientRect()
  return [top + 2, bottom - 2].every(y => button.contains(document.elementFromPoint(x + width / 2, y)))
}

async function readThoseInView(png) {
  const picture = await createImageBitmap(new Blob([Uint8Array.from(atob(png), c => c.charCodeAt(0))]))
  const pen = new OffscreenCanvas(picture.width, picture.height).getContext("2d", { willReadFrequently: true })
  pen.drawImage(picture, 0, 0)
  const shown = unread.filter(isInView)
  unread = unread.filter(button => !shown.includes(button))
  return shown.map(button => read(button, pen))
}

// Reads a button's words, or else its icon. The commonest color there is the background, and the
// one that stands out most from it is the ink.
function read(button, pen) {
  const words = boxOfWords(button)
  const { x, y, width, height } = words ?? (button.querySelector("svg") ?? button).getBoundingClientRect()
  const pixels = pen.getImageData(...[x, y, width, height].map(n => n * devicePixelRatio)).data
  const counts = new Map()
  for (let at = 0; at < pixels.length; at += 4) {
    const color = pixels[at] << 16 | pixels[at + 1] << 8 | pixels[at + 2]
    counts.set(color, (counts.get(color) ?? 0) + 1)
  }

  const most = score => [...counts.keys()].reduce((a, b) => score(b) > score(a) ? b : a)
  const background = most(color => counts.get(color))
  const ink = most(color => contrast(color, background))
  return {
    label: labelOf(button),
    has_words: words != null,
    is_main: button.matches(".primary"),
    is_square: button.matches(".cells button"),
    colors: [ink, background].map(color => "#" + color.toString(16).padStart(6, "0")).join(" on "),
    contrast: contrast(ink, background),
  }
}

function boxOfWords(button) {
  const texts = document.createTreeWalker(button, NodeFilter.SHOW_TEXT)
  while (texts.nextNode()) {
    const range = new Range()
    range.selectNode(texts.currentNode)
    const box = range.getBoundingClientRect()
    if (box.width > 0) return box
  }
}

// WCAG's ratio, from 1 to 21.
function contrast(a, b) {
  const [dark, light] = [a, b].map(luminance).sort((x, y) => x - y)
  return (light + 0.05) / (dark + 0.05)
}

function luminance(color) {
  const [red, green, blue] = [16, 8, 0]
    .map(shift => (color >> shift & 255) / 255)
    .map(c => c <= 0.04045 ? c / 12.92 : ((c + 0.055) / 1.055) ** 2.4)
  return 0.2126 * red + 0.7152 * green + 0.0722 * blue
}
