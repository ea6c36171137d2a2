// Whatever words fill a fitted page, its export doesn't scroll sideways. They go into the page that
// checkFit left, which has one block of each kind.
import { editor, exported, loadExport, until, worded } from "/editor.js";
import { longWord, redraw, splitNeedlessly, stickingOut, wideLetter } from "/long_words.js";

// The editor takes the design from storage, as it would another tab's.
async function exportWith(newWord) {
  const design = redraw(JSON.parse(localStorage.design), newWord);
  const heard = new Promise(resolve => editor.contentWindow.onstorage = resolve);
  localStorage.design = JSON.stringify(design);
  await heard;
  await until(() => editor.contentDocument.querySelector(".name").innerText === design.blocks[0].content.heading);
  (await worded("Fit page")).click();
  await loadExport();
  if (editor.contentDocument.querySelector(".cramped-on")) throw "a drawn page is still cramped";
  return exported.contentDocument.body;
}

async function checkWith(newWord) {
  const page = await exportWith(newWord);
  for (const width of [320, 333, 360, 390, 480, 639, 640, 820, 1024]) {
    exported.width = width;
    if (page.scrollWidth > width) throw `at ${width}px, drawn words make the export scroll sideways`;
    if (newWord === wideLetter) continue;
    for (const find of [stickingOut, splitNeedlessly]) {
      if (find(page).length > 0) throw `at ${width}px, ${find.name} finds ${find(page)}`;
    }
  }
}

export async function checkAnyWords() {
  for (const newWord of [...Array(12).fill(longWord), wideLetter]) await checkWith(newWord);
}
