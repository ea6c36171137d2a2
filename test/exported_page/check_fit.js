// Once a page of new blocks has been fitted, no word of its export is split across lines.
import { control, editor, exported, labeled, loadExport, until, worded } from "/editor.js";
import { blocks } from "/rounds.js";
import { splitWords } from "/split_words.js";

export async function checkFit() {
  (await labeled("More")).click();
  for (const text of ["Start a blank page", "Replace"]) (await worded(text)).click();
  await control(".blank");
  for (const block of blocks) (await labeled(`Add ${block.name}`)).click();
  await until(() => editor.contentDocument.querySelectorAll(".block").length === blocks.length);
  await loadExport();
  exported.width = 390;
  if (splitWords(exported.contentDocument.body).length === 0) throw "no word is split before Fit";

  (await worded("Fit page")).click();
  await loadExport();
  for (const width of [320, 390, 640]) {
    exported.width = width;
    const split = splitWords(exported.contentDocument.body);
    if (split.length > 0) throw `after Fit, these are split at ${width}px: ${split}`;
  }
}
