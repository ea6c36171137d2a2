<!doctype html>
<iframe id="editor" src="/" width="1400" height="900"></iframe>
<iframe id="exported" height="9000"></iframe>
<script type="module">
import { checkAnyWords } from "/check_any_words.js";
import { checkFit } from "/check_fit.js";
import { checkLongWords } from "/check_long_words.js";
import { checkSample } from "/check_sample.js";
import { checkSettings } from "/check_settings.js";
import { control } from "/editor.js";

// Each starts from the design that the one before it left.
const checks = [checkSample, checkLongWords, checkSettings, checkFit, checkAnyWords];

async function run() {
  await control(".banner");
  for (const check of checks) await check();
  return "ok";
}

fetch("/verdict", { method: "POST", body: await run().catch(String) });
</script>
