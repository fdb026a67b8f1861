#!/usr/bin/env node
// Runs large pastes through the built page, and prints how long each takes. The limit is wide, since
// the machine may be busy, so it only catches a stall.
import assert from "node:assert/strict";
import { quit } from "../slow/browser.mjs";
import { openReader, timed } from "../slow/page.mjs";

function harOf(count) {
  const headers = (prefix) => Array.from({ length: 20 }, (_, at) => ({ name: `${prefix}-${at}`, value: `value ${at}` }));
  const entries = Array.from({ length: count }, (_, at) => ({
    request: { method: "GET", url: `https://shop.example/${at}`, headers: headers("x-request") },
    response: {
      status: 200,
      headers: [...headers("x-response"), { name: "content-security-policy", value: "default-src 'self'" }],
      content: { mimeType: "text/html", text: "<p>Lorem ipsum.</p> ".repeat(512) },
    },
  }));
  return JSON.stringify({ log: { version: "1.2", entries } }, null, 2);
}

// Each of these is read by a loop of its own. If that looked back over all that it had read, it would
// stall on so many lines.
const many = (line) => `${line} ${"a".repeat(60)}\n`.repeat(40_000);
const header = "Content-Security-Policy: default-src 'self'";
const tag = `<meta http-equiv="Content-Security-Policy" content="default-src 'self'">`;
const shapes = {
  "headers": `HTTP/2 200\n${many("x-a:")}${header}`,
  "a wrapped header": `HTTP/2 200\nx-a:\n${many("  b")}${header}`,
  "a wrapped string in JSON": `{"a": "${many("b")}", "content-security-policy": "default-src 'self'"}`,
  "JSON that's cut short": `[\n${many('"a",')}${header}`,
  "a log": `${many('info {"a": 1}')}${header}`,
  "a log that's cut short": `${many('info {"a": ["b",')}\n${header}`,
  "a config": `set $a "${many("b")}";\n${many("# c")}${header}`,
  "a page": `<head>${tag}\n${many("<link>")}</head><body>${many("<p>")}</body>`,
};

async function expectOnePolicy(page) {
  assert.deepEqual(await page.texts(".found li > .badge"), ["Policy 1"]);
  assert.deepEqual([...new Set(await page.texts(".entry"))], ["'self'"]);
}

try {
  const page = await openReader("");
  for (const [name, text] of Object.entries(shapes)) {
    await timed(name, () => page.type("#policy", text));
    await expectOnePolicy(page);
  }

  for (const [count, isReloaded] of [[500, false], [300, true]]) {
    const har = harOf(count);
    console.log(`${count} entries, ${(har.length / 1e6).toFixed(1)} MB`);
    await timed("paste", () => page.type("#policy", har));
    if (isReloaded) await timed("reload", page.reload);
    await expectOnePolicy(page);
  }
} finally {
  await quit();
}
