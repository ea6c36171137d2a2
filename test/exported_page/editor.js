// Works the editor in one frame, and loads what it exports into the other.
export const [editor, exported] = document.querySelectorAll("iframe");

const pause = () => new Promise(resolve => setTimeout(resolve, 50));

export async function until(condition) {
  while (!condition()) await pause();
  return condition();
}

export const control = selector => until(() => editor.contentDocument.querySelector(selector));

export const labeled = label => control(`[aria-label='${label}']`);

export const worded = text => until(() =>
  [...editor.contentDocument.querySelectorAll("button, [role=menuitem]")].find(it => it.innerText === text));

export function enter(field, value) {
  field.value = value;
  for (const type of ["input", "change"]) field.dispatchEvent(new Event(type, { bubbles: true }));
}

export async function select(block) {
  (await labeled(`Select ${block}`)).click();
  await until(() => editor.contentDocument.querySelector(".inspector h2").innerText === block);
}

export async function loadExport() {
  let file;
  editor.contentWindow.URL.createObjectURL = blob => (file = blob, "data:,");
  (await control(".top-bar .primary")).click();
  const download = await control("dialog .primary");
  exported.srcdoc = await (await until(() => (download.click(), file))).text();
  await new Promise(resolve => exported.onload = resolve);
  (await control("dialog footer button")).click();
  await until(() => !download.isConnected);
}

export async function previewAt(width) {
  enter(await labeled("Preview width"), width);
  (await control(".scroller")).style.scrollbarWidth = "none";
  const [rig, page] = [await control(".rig"), await control(".page")];
  await until(() => page.offsetWidth === width && rig.getAnimations().length === 0);
  return page;
}
