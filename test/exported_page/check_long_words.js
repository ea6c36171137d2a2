// A long word in a button or a link stays inside its card or its column. The sample is put back
// afterward.
import { compare } from "/compare.js";
import { control, enter, exported, labeled, loadExport, previewAt, select, worded } from "/editor.js";
import { stickingOut } from "/long_words.js";

async function writeIn(block, selector, text) {
  await select(block);
  (await worded("Content")).click();
  enter(await control(selector), text);
}

export async function checkLongWords() {
  const button = ".content > label > input";
  await writeIn("Banner", button, "reservations@grandhotelbudapest.com");
  await writeIn("Footer", "[aria-label='Link 1'] input", "customerservice@halosunriselamps.co.uk");
  await writeIn("Pricing", button, "Vertragsabschluss");
  await loadExport();
  const page = exported.contentDocument.body;
  for (const width of [320, 360, 390, 640]) {
    exported.width = width;
    compare(await previewAt(width), page, width);
    if (stickingOut(page).length > 0) throw `at ${width}px, these stick out: ${stickingOut(page)}`;
  }

  for (const _ of ["Banner", "Footer", "Pricing"]) (await labeled("Undo")).click();
  (await worded("Layout")).click();
}
