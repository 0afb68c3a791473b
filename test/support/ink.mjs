// Judges what can be seen by the pixels of a screenshot, since forced colors overrule the styles.

// WCAG's least contrast for text.
export const readable = 4.5;

// For each box, how bright its darkest and lightest pixels are. Their ratio is WCAG's contrast.
export async function shades(page, boxes) {
  return page.run(async (boxes, picture) => {
    const bytes = Uint8Array.from(atob(picture), (it) => it.charCodeAt(0));
    const image = await createImageBitmap(new Blob([bytes]));
    const canvas = new OffscreenCanvas(image.width, image.height).getContext("2d");
    canvas.drawImage(image, 0, 0);
    const linear = (byte) => (byte <= 10 ? byte / 3294.6 : ((byte / 255 + 0.055) / 1.055) ** 2.4);
    return boxes.map(({ x, y, width, height }) => {
      const area = [x, y, width, height].map((it) => Math.round(it * devicePixelRatio));
      const { data } = canvas.getImageData(...area);
      let darkest = Infinity, lightest = 0;
      for (let at = 0; at < data.length; at += 4) {
        const [red, green, blue] = [data[at], data[at + 1], data[at + 2]].map(linear);
        const brightness = 0.05 + 0.2126 * red + 0.7152 * green + 0.0722 * blue;
        darkest = Math.min(darkest, brightness);
        lightest = Math.max(lightest, brightness);
      }
      return { darkest, lightest };
    });
  }, boxes, await page.picture());
}

// This runs in the page. Each box is trimmed, so that a border beside it can't pass for its ink.
function charactersIn(selector) {
  const found = [];
  for (const root of document.querySelectorAll(selector)) {
    const walker = document.createTreeWalker(root, NodeFilter.SHOW_TEXT);
    while (walker.nextNode()) {
      const node = walker.currentNode;
      if (!node.parentElement.checkVisibility() || node.parentElement.closest(".sr-only")) continue;
      for (const { index } of node.data.matchAll(/[\p{L}\p{N}∞+−×]/gu)) {
        const range = new Range();
        range.setStart(node, index);
        range.setEnd(node, index + 1);
        const { x, y, width, height } = range.getBoundingClientRect();
        if (width === 0) continue;
        const [dx, dy] = [width / 6, height / 6];
        const box = { x: x + dx, y: y + dy, width: width - 2 * dx, height: height - 2 * dy };
        found.push({ text: node.data, box });
      }
    }
  }
  return found;
}

// Each piece of text in these elements that has a letter, a digit or a sign too faint to read.
export async function unreadable(page, selector) {
  const characters = await page.run(charactersIn, selector);
  if (characters.length === 0) throw new Error(`${selector} has no text`);
  const found = await shades(page, characters.map((it) => it.box));
  const faint = characters.filter((_, at) => found[at].lightest / found[at].darkest < readable);
  return [...new Set(faint.map((it) => it.text))];
}
