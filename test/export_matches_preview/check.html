<!doctype html>
<iframe id="editor" src="/" width="1400" height="900"></iframe>
<iframe id="exported" height="9000"></iframe>
<script type="module">
const [editor, exported] = document.querySelectorAll("iframe");

// The number of features in a row, on each side of each of the sample's edges.
const columnsAt = { 320: 1, 639: 1, 640: 2, 1023: 2, 1024: 3, 1920: 3 };

const pause = () => new Promise(resolve => setTimeout(resolve, 50));

async function until(condition) {
  while (!condition()) await pause();
  return condition();
}

const control = selector => until(() => editor.contentDocument.querySelector(selector));

async function exportPage() {
  let file;
  editor.contentWindow.URL.createObjectURL = blob => (file = blob, "data:,");
  (await control(".top-bar .primary")).click();
  const download = await control("dialog .primary");
  return (await until(() => (download.click(), file))).text();
}

async function previewAt(width) {
  const field = await control("[aria-label='Preview width']");
  field.value = width;
  for (const type of ["input", "change"]) field.dispatchEvent(new Event(type, { bubbles: true }));
  (await control(".scroller")).style.scrollbarWidth = "none";
  const [rig, page] = [await control(".rig"), await control(".page")];
  await until(() => page.offsetWidth === width && rig.getAnimations().length === 0);
  return page;
}

function compare(preview, page, width) {
  const [ours, theirs] = [preview, page].map(it => it.querySelectorAll(".block, .block :not(svg, path)"));
  if (ours.length !== theirs.length) throw `${ours.length} elements became ${theirs.length}`;
  ours.forEach((element, i) => {
    for (const measure of ["offsetLeft", "offsetWidth", "offsetHeight"]) {
      // Each measure is rounded, from a position that's a different fraction of a pixel.
      if (Math.abs(element[measure] - theirs[i][measure]) > 1) {
        throw `at ${width}px, ${measure} of "${element.className}" is ${element[measure]} ` +
          `in the preview, but ${theirs[i][measure]} in the export`;
      }
    }
  });

  const tops = [...page.querySelectorAll(".features .tile")].map(tile => tile.offsetTop);
  const columns = tops.filter(top => top === tops[0]).length;
  if (columns !== columnsAt[width]) throw `at ${width}px, the export has ${columns} columns`;
  if (page.scrollWidth > width) throw `at ${width}px, the export scrolls sideways`;
}

async function check() {
  await control(".banner");
  exported.srcdoc = await exportPage();
  await new Promise(resolve => exported.onload = resolve);
  for (const width of Object.keys(columnsAt).map(Number)) {
    exported.width = width;
    compare(await previewAt(width), exported.contentDocument.body, width);
  }

  return "ok";
}

fetch("/verdict", { method: "POST", body: await check().catch(String) });
</script>
