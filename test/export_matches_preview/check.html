<!doctype html>
<iframe id="editor" src="/" width="1400" height="900"></iframe>
<iframe id="exported" height="9000"></iframe>
<script type="module">
import { effects } from "/effects.js";
import { longWord, redraw, splitNeedlessly, stickingOut, wideLetter } from "/long_words.js";
import { blocks, breakpoints, edits, rounds } from "/rounds.js";
import { splitWords } from "/split_words.js";

const [editor, exported] = document.querySelectorAll("iframe");

// The number of features in a row, on each side of each of the sample's edges.
const columnsAt = { 320: 1, 639: 1, 640: 2, 1023: 2, 1024: 3, 1920: 3 };

const pause = () => new Promise(resolve => setTimeout(resolve, 50));

async function until(condition) {
  while (!condition()) await pause();
  return condition();
}

const control = selector => until(() => editor.contentDocument.querySelector(selector));

const labeled = label => control(`[aria-label='${label}']`);

const worded = text => until(() =>
  [...editor.contentDocument.querySelectorAll("button, [role=menuitem]")].find(it => it.innerText === text));

function enter(field, value) {
  field.value = value;
  for (const type of ["input", "change"]) field.dispatchEvent(new Event(type, { bubbles: true }));
}

async function loadExport() {
  let file;
  editor.contentWindow.URL.createObjectURL = blob => (file = blob, "data:,");
  (await control(".top-bar .primary")).click();
  const download = await control("dialog .primary");
  exported.srcdoc = await (await until(() => (download.click(), file))).text();
  await new Promise(resolve => exported.onload = resolve);
  (await control("dialog footer button")).click();
  await until(() => !download.isConnected);
}

async function previewAt(width) {
  enter(await labeled("Preview width"), width);
  (await control(".scroller")).style.scrollbarWidth = "none";
  const [rig, page] = [await control(".rig"), await control(".page")];
  await until(() => page.offsetWidth === width && rig.getAnimations().length === 0);
  return page;
}

function compare(preview, page, width) {
  const [ours, theirs] = [preview, page].map(it => it.querySelectorAll(".block, .block :not(svg, path)"));
  if (ours.length !== theirs.length) throw `${ours.length} elements became ${theirs.length}`;
  ours.forEach((element, i) => {
    for (const measure of ["offsetLeft", "offsetWidth", "offsetHeight"]) {
      // Each measure is rounded, from a position that's a different fraction of a pixel.
      if (Math.abs(element[measure] - theirs[i][measure]) > 1) {
        throw `at ${width}px, ${measure} of "${element.className}" is ${element[measure]} ` +
          `in the preview, but ${theirs[i][measure]} in the export`;
      }
    }
  });

  if (page.scrollWidth > width) throw `at ${width}px, the export scrolls sideways`;
}

async function checkSample() {
  await loadExport();
  const page = exported.contentDocument.body;
  for (const width of Object.keys(columnsAt).map(Number)) {
    exported.width = width;
    compare(await previewAt(width), page, width);
    const tops = [...page.querySelectorAll(".features .tile")].map(tile => tile.offsetTop);
    const columns = tops.filter(top => top === tops[0]).length;
    if (columns !== columnsAt[width]) throw `at ${width}px, the export has ${columns} columns`;
  }
}

async function writeIn(block, selector, text) {
  (await labeled(`Select ${block}`)).click();
  await until(() => editor.contentDocument.querySelector(".inspector h2").innerText === block);
  (await worded("Content")).click();
  enter(await control(selector), text);
}

async function checkLongWords() {
  const button = ".content > label > input";
  await writeIn("Banner", button, "reservations@grandhotelbudapest.com");
  await writeIn("Footer", "[aria-label='Link 1'] input", "customerservice@halosunriselamps.co.uk");
  await writeIn("Pricing", button, "Vertragsabschluss");
  await loadExport();
  const page = exported.contentDocument.body;
  for (const width of [320, 360, 390, 640]) {
    exported.width = width;
    compare(await previewAt(width), page, width);
    if (stickingOut(page).length > 0) throw `at ${width}px, these stick out: ${stickingOut(page)}`;
  }

  for (const _ of ["Banner", "Footer", "Pricing"]) (await labeled("Undo")).click();
  (await worded("Layout")).click();
}

// The widest goes first, so an edit that reached a wider breakpoint would spoil a value there.
async function makeEdits(round) {
  for (const [at, breakpoint] of breakpoints.entries()) {
    await previewAt(breakpoint.widths[0]);
    for (const block of blocks) {
      (await labeled(`Select ${block.name}`)).click();
      await until(() => editor.contentDocument.querySelector(".inspector h2").innerText === block.name);
      const offered = editor.contentDocument.querySelectorAll(".setting").length;
      if (offered !== block.settings.length) throw `${block.name} has ${offered} settings`;
      for (const [setting, value] of edits(round, block, at)) {
        const field = await control(
          `[aria-label='${setting} in pixels'], [aria-label='${setting}: ${value}']`);
        if (field.matches("input")) enter(field, value); else field.click();
      }
    }
  }
}

function expectEffects(page, round, at, where) {
  const sections = page.querySelectorAll(".block");
  for (const [position, block] of blocks.entries()) {
    for (const [setting, value] of edits(round, block, at)) {
      const readings = effects[setting](sections[position]);
      if (readings.length === 0 || readings.some(reading => reading !== value)) {
        throw `${where}, ${block.name}'s ${setting} is set to ${value}, but drawn as [${readings}]`;
      }
    }
  }
}

async function checkRound(round) {
  await makeEdits(round);
  await loadExport();
  const page = exported.contentDocument.body;
  for (const [at, { name, widths }] of breakpoints.entries()) {
    for (const width of widths) {
      exported.width = width;
      const preview = await previewAt(width);
      expectEffects(page, round, at, `in the export on ${name}, at ${width}px`);
      expectEffects(preview, round, at, `in the preview on ${name}, at ${width}px`);
      compare(preview, page, width);
    }
  }
}

async function checkFit() {
  (await labeled("More")).click();
  for (const text of ["Start a blank page", "Replace"]) (await worded(text)).click();
  await control(".blank");
  for (const block of blocks) (await labeled(`Add ${block.name}`)).click();
  await until(() => editor.contentDocument.querySelectorAll(".block").length === blocks.length);
  await loadExport();
  exported.width = 390;
  if (splitWords(exported.contentDocument.body).length === 0) throw "no word is split before Fit";

  (await worded("Fit page")).click();
  await loadExport();
  for (const width of [320, 390, 640]) {
    exported.width = width;
    const split = splitWords(exported.contentDocument.body);
    if (split.length > 0) throw `after Fit, these are split at ${width}px: ${split}`;
  }
}

// The editor takes the design from storage, as it would another tab's.
async function exportWith(newWord) {
  const design = redraw(JSON.parse(localStorage.design), newWord);
  const heard = new Promise(resolve => editor.contentWindow.onstorage = resolve);
  localStorage.design = JSON.stringify(design);
  await heard;
  await until(() => editor.contentDocument.querySelector(".name").innerText === design.blocks[0].content.heading);
  (await worded("Fit page")).click();
  await loadExport();
  if (editor.contentDocument.querySelector(".cramped-on")) throw "a drawn page is still cramped";
  return exported.contentDocument.body;
}

async function checkAnyWords(newWord) {
  const page = await exportWith(newWord);
  for (const width of [320, 333, 360, 390, 480, 639, 640, 820, 1024]) {
    exported.width = width;
    if (page.scrollWidth > width) throw `at ${width}px, drawn words make the export scroll sideways`;
    if (newWord === wideLetter) continue;
    for (const find of [stickingOut, splitNeedlessly]) {
      if (find(page).length > 0) throw `at ${width}px, ${find.name} finds ${find(page)}`;
    }
  }
}

async function check() {
  await control(".banner");
  await checkSample();
  await checkLongWords();
  for (const round of rounds) await checkRound(round);
  await checkFit();
  for (const newWord of [...Array(12).fill(longWord), wideLetter]) await checkAnyWords(newWord);
  return "ok";
}

fetch("/verdict", { method: "POST", body: await check().catch(String) });
</script>
