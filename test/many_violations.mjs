#!/usr/bin/env node
// Runs 5,000 reports through the built page, and prints how long each step takes. The limit is
// wide, since the machine may be busy, so it only catches a stall.
import assert from "node:assert/strict";
import { quit } from "../slow/browser.mjs";
import { openReader, timed } from "../slow/page.mjs";

// `shortened` is how many entries are left with Use wildcards on.
async function tryReports(directive, kind, rows, shortened, addressOf) {
  console.log(`5,000 reports of ${rows} ${kind}s, such as ${addressOf(1)}`);
  const reports = Array.from({ length: 5000 }, (_, at) => JSON.stringify({
    "csp-report": {
      "document-uri": "https://shop.example/cart",
      "effective-directive": directive,
      "blocked-uri": addressOf(at % rows + 1),
    },
  }));
  const page = await openReader("default-src 'self'");
  const added = async () => (await page.texts(".mend ins"))[0].split(" ").length;

  await timed("paste", () => page.type("main textarea", `[\n${reports.join(",\n")}\n]`));
  assert.deepEqual(await page.texts(".total"), [`5,000 violations in ${rows.toLocaleString("en")} rows, 0 ticked`]);
  await timed("tick all", () => page.click("Tick all"));
  assert.equal(await added(), rows);
  await timed("wildcards on", () => page.click("Use wildcards"));
  assert.equal(await added(), shortened);
  await timed("wildcards off", () => page.click("Use wildcards"));
  await timed("untick one", () => page.click(`Allow ${kind} ${addressOf(1)}`));
  assert.equal(await added(), rows - 1);
  await timed("use", () => page.click("Use these policies"));
  assert.deepEqual((await page.texts(".outcome")).slice(0, 2), ["Blocked by policy 1", "Already allowed"]);
  await page.close();
}

try {
  await tryReports("img-src", "image", 500, 500, (number) => `https://h${number}.example/a.png`);
  await tryReports("script-src-elem", "script", 5000, 5000, (number) => `https://cdn.example/js/${number}.js`);
  await tryReports("img-src", "image", 5000, 1, (number) => `https://h${number}.tile.example/a.png`);
  await tryReports("img-src", "image", 5000, 1668, (number) => `https://h${number}.d${Math.ceil(number / 3)}.example/a.png`);
  await tryReports("img-src", "image", 5000, 2500, (number) => `https://h${number}.tile.example:${1000 + Math.ceil(number / 2)}/a.png`);
} finally {
  await quit();
}
