// Runs in the page, to set it up and measure pictures of it. A box is in pixels, as a DOMRect is.

const pictures = [];

// `x` and `y` are where its top left corner is on the page.
async function addPicture(base64, x, y) {
  const image = await createImageBitmap(new Blob([Uint8Array.from(atob(base64), c => c.charCodeAt(0))]));
  const canvas = new OffscreenCanvas(image.width, image.height).getContext("2d", { willReadFrequently: true });
  canvas.drawImage(image, 0, 0);
  return pictures.push({ canvas, x, y }) - 1;
}

function colorsIn(picture, box) {
  const { canvas, x, y } = pictures[picture];
  const edges = [box.x - x, box.y - y, box.width, box.height].map(edge => Math.round(edge * devicePixelRatio));
  const { data } = canvas.getImageData(...edges);
  return Array.from({ length: data.length / 4 }, (_, i) => [...data.subarray(i * 4, i * 4 + 3)]);
}

// WCAG's ratio, from 1 to 21.
function contrast(...colors) {
  const linear = part => (part <= 10 ? part / 3294.6 : ((part / 255 + 0.055) / 1.055) ** 2.4);
  const [a, b] = colors.map(([r, g, b]) => 0.2126 * linear(r) + 0.7152 * linear(g) + 0.0722 * linear(b) + 0.05);
  return Math.max(a, b) / Math.min(a, b);
}

// The contrast between the pixel that's most like the text's color and the box's commonest one.
function textContrast(picture, element, box) {
  const style = getComputedStyle(element);
  const ink = (element instanceof SVGElement ? style.fill : style.color).match(/[\d.]+/g).map(Number);
  const gap = color => Math.hypot(...color.map((part, i) => part - ink[i]));
  const colors = colorsIn(picture, box);
  const drawn = colors.reduce((best, color) => (gap(color) < gap(best) ? color : best));
  const alike = [...Map.groupBy(colors, String).values()];
  return contrast(drawn, alike.reduce((most, each) => (each.length > most.length ? each : most))[0]);
}

// Each text that shows, with its contrast.
function texts(picture) {
  const found = [], walker = document.createTreeWalker(document.body, NodeFilter.SHOW_TEXT);
  while (walker.nextNode()) {
    const node = walker.currentNode, range = new Range();
    range.selectNode(node);
    const [box] = range.getClientRects();
    if (!node.data.trim() || !box?.width || node.parentElement.closest(".sr-only")) continue;
    found.push([node.data.trim(), textContrast(picture, node.parentElement, box)]);
  }
  return found;
}

// The share of a box's pixels that clearly differ from those of another, which is of the same size.
function difference(picture, box, otherPicture, otherBox) {
  const others = colorsIn(otherPicture, { ...box, x: otherBox.x, y: otherBox.y });
  return colorsIn(picture, box).filter((color, i) => contrast(color, others[i]) >= 3).length / others.length;
}

function boxOf(selector) {
  return document.querySelector(selector).getBoundingClientRect().toJSON();
}

// For each key to a drawing, its swatches and a blank, in boxes that are as wide as the widest.
function swatches() {
  return [...document.querySelectorAll(".key")].map(key => {
    const entries = [...key.children], last = entries.at(-1).getBoundingClientRect();
    const width = Math.max(...entries.map(entry => parseFloat(getComputedStyle(entry, "::before").width)));
    const swatch = ({ x, y, height }) => ({ x, y: y + height / 2 - 6, width, height: 12 });
    const blank = swatch({ ...last.toJSON(), x: last.right + 2 });
    return [...entries.map(entry => [entry.textContent, swatch(entry.getBoundingClientRect())]), ["nothing", blank]];
  });
}

let putBack;

// Sets an attribute of each match, or takes one class away, until `putBack`. Returns their boxes.
function redraw(selector, attribute, value) {
  const matches = [...document.querySelectorAll(selector)];
  const marks = matches.map(each => [each.ariaLabel ?? each.textContent, each.getBoundingClientRect().toJSON()]);
  const before = matches.map(each => each.getAttribute(attribute));
  for (const each of matches) {
    if (attribute == "class") each.classList.remove(value);
    else each.setAttribute(attribute, value);
  }
  putBack = () => matches.forEach((each, i) => {
    if (before[i] == null) each.removeAttribute(attribute);
    else each.setAttribute(attribute, before[i]);
  });
  return marks;
}

// Clicks an element or fills it in, and waits for the page to be drawn.
async function fire(selector, event, text) {
  const element = document.querySelector(selector);
  if (event == "input") element.value = text;
  element.dispatchEvent(new (event == "click" ? MouseEvent : InputEvent)(event, { bubbles: true }));
  await new Promise(done => requestAnimationFrame(() => requestAnimationFrame(done)));
}
