// Every setting of each of the sample's blocks has its effect, in the preview and in the export.
import { compare } from "/compare.js";
import { control, editor, enter, exported, loadExport, previewAt, select } from "/editor.js";
import { effects } from "/effects.js";
import { blocks, breakpoints, edits, rounds } from "/rounds.js";

// The widest goes first, so an edit that reached a wider breakpoint would spoil a value there.
async function makeEdits(round) {
  for (const [at, breakpoint] of breakpoints.entries()) {
    await previewAt(breakpoint.widths[0]);
    for (const block of blocks) {
      await select(block.name);
      const offered = editor.contentDocument.querySelectorAll(".setting").length;
      if (offered !== block.settings.length) throw `${block.name} has ${offered} settings`;
      for (const [setting, value] of edits(round, block, at)) {
        const field = await control(
          `[aria-label='${setting} in pixels'], [aria-label='${setting}: ${value}']`);
        if (field.matches("input")) enter(field, value); else field.click();
      }
    }
  }
}

function expectEffects(page, round, at, where) {
  const sections = page.querySelectorAll(".block");
  for (const [position, block] of blocks.entries()) {
    for (const [setting, value] of edits(round, block, at)) {
      const readings = effects[setting](sections[position]);
      if (readings.length === 0 || readings.some(reading => reading !== value)) {
        throw `${where}, ${block.name}'s ${setting} is set to ${value}, but drawn as [${readings}]`;
      }
    }
  }
}

async function checkRound(round) {
  await makeEdits(round);
  await loadExport();
  const page = exported.contentDocument.body;
  for (const [at, { name, widths }] of breakpoints.entries()) {
    for (const width of widths) {
      exported.width = width;
      const preview = await previewAt(width);
      expectEffects(page, round, at, `in the export on ${name}, at ${width}px`);
      expectEffects(preview, round, at, `in the preview on ${name}, at ${width}px`);
      compare(preview, page, width);
    }
  }
}

export async function checkSettings() {
  for (const round of rounds) await checkRound(round);
}
