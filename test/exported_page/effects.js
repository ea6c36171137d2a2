// What each setting does to a block, measured from what the browser drew. Nothing here reads the
// properties that the settings write, so it notices a rule in exported.css that defeats one.
const all = (block, selector) => [...block.querySelectorAll(selector)];
const drawn = (block, selector) => all(block, selector).filter(it => it.checkVisibility());
const visibility = element => element.checkVisibility() ? "Shown" : "Hidden";
const fontSize = element => parseFloat(getComputedStyle(element).fontSize);

// The preview is scaled, so this gives a box in the page's own pixels.
function box(block, part) {
  const scale = block.getBoundingClientRect().width / block.offsetWidth;
  const { x, y, width, height } = part.getBoundingClientRect();
  return new DOMRect(x / scale, y / scale, width / scale, height / scale);
}

const boxes = (block, selector) => drawn(block, selector).map(it => box(block, it));

function margins(block, sides) {
  const [outer, [inner]] = [box(block, block), boxes(block, ".inner")];
  return sides.map(side => Math.round(Math.abs(outer[side] - inner[side])));
}

// Something that fills its row has no side.
function sideOf(block, part, row) {
  const [inner, outer] = [box(block, part), box(block, row)];
  const [left, right] = [inner.left - outer.left, outer.right - inner.right];
  if (left + right < 2 * parseFloat(getComputedStyle(row).paddingLeft) + 4) return [];
  return Math.abs(left - right) < 2 ? "Center" : left < right ? "Left" : "Right";
}

function contentsOf(element) {
  const range = element.ownerDocument.createRange();
  range.selectNodeContents(element);
  return range;
}

const cells = ".grid > *, .banner .inner > *";
const capitalized = word => word[0].toUpperCase() + word.slice(1);

// These are a fixed multiple of the text's size, and the first that's seen of each gives that.
const multiples = new Map();

function impliedTextSizes(block, plain) {
  return ["h3", "blockquote", ".action", ".author + p"].flatMap(selector =>
    drawn(block, selector).map(element => {
      if (!multiples.has(selector)) multiples.set(selector, fontSize(element) / plain);
      return Math.round(fontSize(element) / multiples.get(selector));
    }));
}

// Each returns a list of readings, in the inspector's words, which should all be the setting's value.
export const effects = {
  "Visibility": block => [visibility(block)],
  "Picture": block => all(block, ".picture > *").map(visibility),
  "Links": block => all(block, ".links a").map(visibility),
  "Top and bottom": block => margins(block, ["top", "bottom"]),
  "Sides": block => margins(block, ["left", "right"]),
  "Heading size": block => drawn(block, "h1, h2, .name, .amount").map(fontSize),
  "Text size"(block) {
    const plain = all(block, ".text:not(.author + p), .author, li").map(fontSize);
    return [...plain, ...impliedTextSizes(block, plain[0])];
  },
  "Columns"(block) {
    const [row] = boxes(block, ".inner");
    return boxes(block, cells).map(cell => Math.floor((row.width + 1) / cell.width));
  },
  "Gap"(block) {
    const apart = (a, b) =>
      Math.max(b.left - a.right, a.left - b.right, b.top - a.bottom, a.top - b.bottom);
    const parts = boxes(block, `${cells}, .links a`);
    return parts.map(part =>
      Math.round(Math.min(...parts.filter(it => it !== part).map(other => apart(part, other)))));
  },
  "Order"(block) {
    const [words, picture] = boxes(block, cells);
    const isFirst = words.right <= picture.left || words.bottom <= picture.top;
    return [isFirst ? "Words first" : "Picture first"];
  },
  "Alignment": block => [
    ...drawn(block, "h1, h2, h3, p, li, .links").flatMap(it => sideOf(block, contentsOf(it), it)),
    ...drawn(block, ".action, .symbol").flatMap(it => sideOf(block, it, it.parentElement)),
    // A quotation's marks are drawn by the style sheet, so a range can't measure its lines.
    ...drawn(block, "blockquote").map(it => capitalized(getComputedStyle(it).textAlign)),
  ],
};
