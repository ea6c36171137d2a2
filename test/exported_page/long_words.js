// Checks that a page's words and buttons stay where they belong.
const holders = ".tile, .fact, .intro, .inner";

function linesOf(element) {
  const range = element.ownerDocument.createRange();
  range.selectNodeContents(element);
  return [...range.getClientRects()];
}

// The text of each element that has a letter outside itself, or is outside its card or its column.
export function stickingOut(page) {
  const isInside = (inner, outer) => inner.left > outer.left - 1 && inner.right < outer.right + 1;
  return [...page.querySelectorAll("h1, h2, h3, p, li, blockquote, a")].filter(element => {
    const box = element.getBoundingClientRect();
    return element.checkVisibility() && !(linesOf(element).every(line => isInside(line, box)) &&
      isInside(box, element.closest(holders).getBoundingClientRect()));
  }).map(element => element.textContent);
}

// The words that are split though their card or their column has room for them. A button's word
// needs room for the button too.
export function splitNeedlessly(page) {
  const padding = element => 2 * parseFloat(getComputedStyle(element).paddingLeft);
  return [...page.querySelectorAll("h1, h2, h3, p, li, a")].filter(element => {
    const [lines, holder] = [linesOf(element), element.closest(holders)];
    const needed = lines.reduce((sum, line) => sum + line.width, padding(element));
    return lines.length > 1 && needed < holder.clientWidth - padding(holder) - 4;
  }).map(element => element.textContent);
}

// The same numbers on every run.
let seed = 1;
const below = count => (seed = seed * 48271 % 2147483647) % count;
const oneOf = choices => choices[below(choices.length)];

// A browser finds no place to end a line in these, and many are near the width of a phone.
export const longWord = () => oneOf(["W", "n", "i", "ш"]).repeat(1 + below(oneOf([12, 40, 90])));

// Each of these is drawn as one letter, so it can't be split at all.
export const wideLetter = () => oneOf(["\u1100".repeat(80), "👩\u200d".repeat(40) + "👩"]);

const choices = {
  gap: [0, 28, 120], gutter: [0, 24, 94], text_size: [12, 17, 28], heading_size: [16, 32],
  columns: [1, 2], alignment: [0, 1, 2],
};

// Gives each field of a saved design a new word, and each block a new layout.
export function redraw(design, newWord) {
  design.cascade.breakpoints.forEach(breakpoint => breakpoint.overrides = []);
  for (const { id, kind, content } of design.blocks) {
    for (const field of ["heading", "text", "button"]) content[field] = newWord();
    for (const item of content.items) {
      for (const field of ["title", "text", "detail"]) item[field] = newWord();
    }

    for (const [setting, values] of Object.entries(choices)) {
      design.cascade.breakpoints[0].overrides.push([{ block: id, kind, setting }, oneOf(values)]);
    }
  }

  return design;
}
