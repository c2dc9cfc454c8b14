// Runs in the page, beside ink.js, and says what a player couldn't see in this window.

function isWhollyInSight(element) {
  const { left, right, top, bottom } = element.getBoundingClientRect()
  const [x, y] = [(left + right) / 2, (top + bottom) / 2]
  return [[x, top + 1], [x, bottom - 1], [left + 1, y], [right - 1, y], [x, y]]
    .every(point => element.contains(document.elementFromPoint(...point)))
}

function scrolls(element, size) { return element[`scroll${size}`] > element[`client${size}`] }

function faultsOfSight({ leastSquare, isSideways, messages }) {
  const [tray, line, words] = [".tray", ".status-line", ".status-line p"].map(it => document.querySelector(it))
  const faults = new Set()

  // Down the page and back up, since a control may come into view at either edge. The first and the
  // last of the cutter's squares stand for them all.
  const controls = pressable().filter(it => !it.matches(".cells :not(:first-of-type, :last-of-type)"))
  for (const control of [...controls, ...controls.toReversed()]) {
    control.scrollIntoView({ block: "nearest" })
    if (!isInView(control)) faults.add("a control can't be reached")
    if (!isWhollyInSight(tray)) faults.add("the slab is out of sight")
    if (!isWhollyInSight(line)) faults.add("the line is out of sight")
  }

  for (const part of document.querySelectorAll("html, .panel, .servings, .status-line, .brushes, .actions")) {
    if (scrolls(part, "Width")) faults.add(`${part.className || "the page"} overflows sideways`)
  }

  const panel = document.querySelector(".panel").getBoundingClientRect()
  if (isSideways && tray.getBoundingClientRect().right > panel.left) faults.add("the slab isn't on the left")

  const square = tray.querySelector("svg").getScreenCTM().a
  if (square < leastSquare) faults.add(`the squares are ${square.toFixed(1)} wide`)

  const text = [...words.childNodes].find(node => node instanceof Text)
  const said = text.data
  for (const message of messages) {
    text.data = message
    if (scrolls(words, "Height")) faults.add("a message overflows its line")
  }

  text.data = said
  return [...faults]
}
