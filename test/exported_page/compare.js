// Throws unless the preview and the export have the same elements, with the same sizes.
export function compare(preview, page, width) {
  const [ours, theirs] = [preview, page].map(it => it.querySelectorAll(".block, .block :not(svg, path)"));
  if (ours.length !== theirs.length) throw `${ours.length} elements became ${theirs.length}`;
  ours.forEach((element, i) => {
    for (const measure of ["offsetLeft", "offsetWidth", "offsetHeight"]) {
      // Each measure is rounded, from a position that's a different fraction of a pixel.
      if (Math.abs(element[measure] - theirs[i][measure]) > 1) {
        throw `at ${width}px, ${measure} of "${element.className}" is ${element[measure]} ` +
          `in the preview, but ${theirs[i][measure]} in the export`;
      }
    }
  });

  if (page.scrollWidth > width) throw `at ${width}px, the export scrolls sideways`;
}
