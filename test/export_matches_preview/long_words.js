// Checks that a page's words and buttons stay where they belong.
const holders = ".tile, .fact, .intro, .inner";

function linesOf(element) {
  const range = element.ownerDocument.createRange();
  range.selectNodeContents(element);
  return [...range.getClientRects()];
}

// The text of each element that has a letter outside itself, or is outside its card or its column.
export function stickingOut(page) {
  const isInside = (inner, outer) => inner.left > outer.left - 1 && inner.right < outer.right + 1;
  return [...page.querySelectorAll("h1, h2, h3, p, li, blockquote, a")].filter(element => {
    const box = element.getBoundingClientRect();
    return element.checkVisibility() && !(linesOf(element).every(line => isInside(line, box)) &&
      isInside(box, element.closest(holders).getBoundingClientRect()));
  }).map(element => element.textContent);
}
