// Runs in the page that view.py makes, and replaces it with a list of what can't be seen properly.
const faults = []
const margin = 40
let fullestPan = 0, hasFiveScales = false

const all = (parent, selector) => [...parent.querySelectorAll(selector)]
const pairs = items => items.flatMap((a, at) => items.slice(0, at).map(b => [a, b]))
const box = element => element.getBoundingClientRect()
const overlaps = (a, b) => a.left < b.right && b.left < a.right && a.top < b.bottom && b.top < a.bottom
const isWithin = (a, b) => b.left <= a.left && a.right <= b.right && b.top <= a.top && a.bottom <= b.bottom
const isAlike = (a, b) => [0, 1, 2].every(channel => Math.abs(a[channel] - b[channel]) <= 24)

// Returns the pixels of `area`, each with its color and position, after `paint` has drawn there.
function pixels(area, paint) {
  const left = Math.floor(area.left), width = Math.ceil(area.right) - left
  const top = Math.floor(area.top), height = Math.ceil(area.bottom) - top
  const context = new OffscreenCanvas(width, height).getContext('2d', { willReadFrequently: true })
  context.translate(-left, -top)
  paint(context)
  const { data } = context.getImageData(0, 0, width, height)
  return Array.from({ length: width * height }, (_, at) => ({
    color: data.subarray(4 * at, 4 * at + 4),
    x: left + at % width,
    y: top + Math.floor(at / width),
  }))
}

const share = (items, test) => items.filter(test).length / items.length

const square = ({ x, y }) => ({ left: x, right: x + 1, top: y, bottom: y + 1 })

// Compares a piece's pixels on the page with those of the same thing drawn alone. This goes by
// pixels, since the box around a tilted lemon is larger than the lemon.
function checkPiece(piece, paintPage, { room, labels, isFaded }, expect) {
  const thing = piece.getAttribute('href').slice(1)
  const seen = pixels(box(piece), paintPage)
  const whole = pixels(box(piece), context => {
    const { a, b, c, d, e, f } = piece.getScreenCTM()
    context.transform(a, b, c, d, e, f)
    const [x, y] = [piece.x.baseVal.value, piece.y.baseVal.value]
    context.drawImage(document.getElementById(`lone-${thing}`), x - 30, y - 55, 60, 60)
  })

  const solid = [...whole.keys()].filter(at => whole[at].color[3] == 255)
  const faded = color => color.map(level => 0.45 * level + 0.55 * 0xee)
  const shows = at => isAlike(seen[at].color, isFaded ? faded(whole[at].color) : whole[at].color)
  const body = whole.filter(({ color }) => color[3] >= 128).map(square)
  expect(body.length >= 100, `a ${thing} is too small to make out`)
  expect(body.every(pixel => isWithin(pixel, room)), `a ${thing} isn't on its pan`)
  expect(!body.some(pixel => labels.some(label => overlaps(label, pixel))), 'a label is in the way')
  if (thing != 'unit') return expect(share(solid, shows) >= 0.95, `a ${thing} is hidden`)

  const number = box(piece.nextElementSibling), weight = box(piece)
  const isUnderNumber = at => overlaps(number, square(whole[at]))
  expect(share(solid.filter(at => !isUnderNumber(at)), shows) >= 0.95, 'a weight is hidden')
  expect(isWithin(number, weight), "a number isn't on its weight")
  expect(share(solid.filter(isUnderNumber), at => !shows(at)) >= 0.1, "a number doesn't show")
}

function checkCard(card, paintPage, expect) {
  const frame = card.querySelector('.card')
  const [left, right] = all(card, '.dish').map(box)
  const isLevel = Math.abs(left.top - right.top) < 0.01
  const isQuestion = card.querySelector('.mystery') != null
  expect(isQuestion ? left.top > right.top : isLevel, 'a scale leans the wrong way')
  expect(left.right < right.left, 'the pans run together')

  const labels = all(card, ':scope > text').filter(text => text.textContent).map(box)
  for (const pan of all(card, '.pan')) {
    const dish = box(pan.querySelector('.dish')), pieces = all(pan, 'use')
    const room = { left: dish.left, right: dish.right, top: box(frame).top, bottom: dish.top + 2 }
    fullestPan = Math.max(fullestPan, pieces.length)
    expect(isWithin(dish, box(frame)), 'a pan is outside its card')
    const setting = { room, labels, isFaded: frame.matches('.spare') }
    for (const piece of pieces) checkPiece(piece, paintPage, setting, expect)
  }
}

function checkPage(section) {
  const expect = (isSo, fault) => isSo || faults.push(`${section.id}: ${fault}`)
  const svg = section.querySelector('svg'), { width, height } = svg.viewBox.baseVal
  svg.style = `position: fixed; left: 0; top: 0; width: ${width}px; height: ${height}px`
  const canvas = new OffscreenCanvas(width, height)
  const context = canvas.getContext('2d', { willReadFrequently: true })
  context.drawImage(section.querySelector('img'), 0, 0, width, height)
  const paintPage = other => other.drawImage(canvas, 0, 0)

  const frames = all(svg, '.card'), lines = all(svg, ':scope > text')
  const blocks = [...frames, ...lines].map(box)
  expect(blocks.every(block => isWithin(block, box(svg))), 'something runs off the page')
  for (const text of lines) {
    const start = text.getStartPositionOfChar(0), end = text.getEndPositionOfChar(text.getNumberOfChars() - 1)
    const isInside = Math.round(start.x) >= margin && Math.round(end.x) <= width - margin
    expect(isInside, `"${text.textContent}" runs into a side margin`)
  }

  expect(!pairs(blocks).some(([a, b]) => overlaps(a, b)), 'a card or a line covers another')
  for (const text of [...lines, ...all(svg, '.heading, .mystery')].filter(one => one.textContent)) {
    const inked = share(pixels(box(text), paintPage), ({ color }) => color[1] < 200)
    expect(inked >= 0.05, `"${text.textContent}" doesn't show`)
  }

  hasFiveScales ||= all(svg, '.heading').some(label => label.textContent == 'E')
  for (const frame of frames) checkCard(frame.parentNode, paintPage, expect)
}

// A photocopy has no color, so each thing needs an outline of its own.
function checkOutlines() {
  const outlines = all(document, 'body > img').map(image => ({
    name: image.id,
    isSolid: pixels({ left: 0, top: 0, right: 60, bottom: 60 }, context => {
      context.drawImage(image, 0, 0, 60, 60)
    }).map(({ color }) => color[3] >= 128),
  }))

  for (const [a, b] of pairs(outlines)) {
    const differences = a.isSolid.filter((isSolid, at) => isSolid != b.isSolid[at]).length
    if (differences < 100) faults.push(`${a.name} has the shape of ${b.name}`)
  }
}

onload = () => {
  const sections = all(document, 'section')
  checkOutlines()
  sections.forEach(checkPage)
  if (fullestPan < 12 || !hasFiveScales) faults.push('EXTREMES in view.py needs new seeds')

  const report = document.createElement('pre')
  report.textContent = [...new Set(faults), `looked at ${sections.length} pages`].join('\n')
  document.body.replaceChildren(report)
}
