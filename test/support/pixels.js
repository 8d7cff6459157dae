// Runs in the page, and measures pictures of it. A box is in the page's pixels, as a DOMRect is.

const pictures = [];

async function addPicture(base64) {
  const image = await createImageBitmap(new Blob([Uint8Array.from(atob(base64), c => c.charCodeAt(0))]));
  const canvas = new OffscreenCanvas(image.width, image.height).getContext("2d", { willReadFrequently: true });
  canvas.drawImage(image, 0, 0);
  return pictures.push(canvas) - 1;
}

function colorsIn(picture, box) {
  const edges = [box.x, box.y, box.width, box.height].map(edge => Math.round(edge * devicePixelRatio));
  const { data } = pictures[picture].getImageData(...edges);
  return Array.from({ length: data.length / 4 }, (_, i) => [...data.subarray(i * 4, i * 4 + 3)]);
}

// WCAG's ratio, from 1 to 21.
function contrast(...colors) {
  const linear = part => (part <= 10 ? part / 3294.6 : ((part / 255 + 0.055) / 1.055) ** 2.4);
  const [a, b] = colors.map(([r, g, b]) => 0.2126 * linear(r) + 0.7152 * linear(g) + 0.0722 * linear(b) + 0.05);
  return Math.max(a, b) / Math.min(a, b);
}

// The contrast between the pixel that's most like the text's color and the box's commonest one.
function textContrast(picture, element, box) {
  const style = getComputedStyle(element);
  const ink = (element instanceof SVGElement ? style.fill : style.color).match(/[\d.]+/g).map(Number);
  const gap = color => Math.hypot(...color.map((part, i) => part - ink[i]));
  const colors = colorsIn(picture, box);
  const drawn = colors.reduce((best, color) => (gap(color) < gap(best) ? color : best));
  const alike = [...Map.groupBy(colors, String).values()];
  return contrast(drawn, alike.reduce((most, each) => (each.length > most.length ? each : most))[0]);
}

// Each text that shows, with its contrast.
function texts(picture) {
  const found = [], walker = document.createTreeWalker(document.body, NodeFilter.SHOW_TEXT);
  while (walker.nextNode()) {
    const node = walker.currentNode, range = new Range();
    range.selectNode(node);
    const [box] = range.getClientRects();
    if (!node.data.trim() || !box?.width || node.parentElement.closest(".sr-only")) continue;
    found.push([node.data.trim(), textContrast(picture, node.parentElement, box)]);
  }
  return found;
}

// The share of a box's pixels that clearly differ from those of another, which is of the same size.
function difference(picture, box, otherPicture, otherBox) {
  const others = colorsIn(otherPicture, { ...box, x: otherBox.x, y: otherBox.y });
  return colorsIn(picture, box).filter((color, i) => contrast(color, others[i]) >= 3).length / others.length;
}

function boxOf(selector) {
  return document.querySelector(selector).getBoundingClientRect().toJSON();
}
