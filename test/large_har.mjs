#!/usr/bin/env node
// Runs indented HAR files through the built page, and prints how long each takes. The limit is wide,
// since the machine may be busy, so it only catches a stall.
import assert from "node:assert/strict";
import { quit } from "../slow/browser.mjs";
import { openReader, timed } from "../slow/page.mjs";

function harOf(count) {
  const headers = (prefix) => Array.from({ length: 20 }, (_, at) => ({ name: `${prefix}-${at}`, value: `value ${at}` }));
  const entries = Array.from({ length: count }, (_, at) => ({
    request: { method: "GET", url: `https://shop.example/${at}`, headers: headers("x-request") },
    response: {
      status: 200,
      headers: [...headers("x-response"), { name: "content-security-policy", value: "default-src 'self'" }],
      content: { mimeType: "text/html", text: "<p>Lorem ipsum.</p> ".repeat(512) },
    },
  }));
  return JSON.stringify({ log: { version: "1.2", entries } }, null, 2);
}

try {
  const page = await openReader("");
  for (const [count, isReloaded] of [[500, false], [300, true]]) {
    const har = harOf(count);
    console.log(`${count} entries, ${(har.length / 1e6).toFixed(1)} MB`);
    await timed("paste", () => page.type("#policy", har));
    if (isReloaded) await timed("reload", page.reload);
    assert.deepEqual(await page.texts(".found li"), ["Policy 1 1 directive"]);
    assert.deepEqual([...new Set(await page.texts(".entry"))], ["'self'"]);
  }
} finally {
  await quit();
}
