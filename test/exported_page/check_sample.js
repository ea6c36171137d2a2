// The sample's export is laid out as its preview is, on both sides of each edge.
import { compare } from "/compare.js";
import { exported, loadExport, previewAt } from "/editor.js";

// The number of features in a row, on each side of each of the sample's edges.
const columnsAt = { 320: 1, 639: 1, 640: 2, 1023: 2, 1024: 3, 1920: 3 };

export async function checkSample() {
  await loadExport();
  const page = exported.contentDocument.body;
  for (const width of Object.keys(columnsAt).map(Number)) {
    exported.width = width;
    compare(await previewAt(width), page, width);
    const tops = [...page.querySelectorAll(".features .tile")].map(tile => tile.offsetTop);
    const columns = tops.filter(top => top === tops[0]).length;
    if (columns !== columnsAt[width]) throw `at ${width}px, the export has ${columns} columns`;
  }
}
