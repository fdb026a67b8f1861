#!/usr/bin/env node
// Has Chromium refuse one of each kind, and pastes what it says into the built page. Then it serves
// the mended policy, and checks that only what can't be ticked is still refused. It does the
// same for a mend with wildcards, and for a PDF. Run `stet build` first.
import assert from "node:assert/strict";
import { setTimeout as sleep } from "node:timers/promises";
import { html, openTab, protectedPage, quit } from "./browser.mjs";
import { openReader } from "./page.mjs";

const markup = `<base href="https://base.example/"><script src="https://c.example/a;b.js?v=1"></script>
  <link rel="stylesheet" href="https://c.example/a.css"><link rel="manifest" href="https://c.example/m.json">
  <link rel="icon" href="data:,"><img src="data:,"><img src="http://c.example/a.png">
  <iframe src="https://c.example/f"></iframe><video src="https://c.example/v.mp4"></video>
  <object data="https://c.example/o.svg"></object><script>void 0</script><style>p { color: red }</style>
  <p style="color: blue" onclick="void 1"></p><form action="https://c.example/post"></form>`;

const steps = [
  `new FontFace("a", "url(https://c.example/f.woff)").load()`,
  `new WebSocket("wss://c.example/s")`,
  `new Worker(URL.createObjectURL(new Blob([""])))`,
  `document.querySelector("p").click()`,
  `setTimeout("void 2")`,
  "document.forms[0].submit()",
];

async function violationsOf(policy, body = markup, actions = steps) {
  const page = protectedPage(policy, body);
  const tab = await openTab("https://shop.example/page", (url) => url.endsWith("/page") ? page : [204, [html], ""]);
  const run = async (expression) => {
    const options = { expression, returnByValue: true, allowUnsafeEvalBlockedByCSP: false };
    return (await tab.send("Runtime.evaluate", options)).result.value;
  };

  await sleep(700);
  await run("seen = []; new ReportingObserver((more) => seen.push(...more), { buffered: true }).observe()");
  await tab.send("Page.getAppManifest");
  for (const step of actions) await run(step);
  await sleep(700);
  const reports = await run("JSON.stringify(seen, null, 2)");
  await tab.close();
  return { messages: tab.log.join("\n"), reports };
}

async function read(policy, violations, usesWildcards = false) {
  const page = await openReader(policy);
  await page.type("main textarea", violations);
  await page.click("Tick all");
  if (usesWildcards) await page.click("Use wildcards");
  const kinds = [...new Set(await page.texts(".resource strong"))].sort();
  const [header] = await page.texts(".mend pre");
  await page.close();
  return { kinds, mended: header.replace("Content-Security-Policy: ", "") };
}

async function tryWildcards() {
  const images = (hosts) => hosts.map((host) => `<img src="https://${host}/a.png">`).join("");
  const ticked = ["m.example", "a.m.example", "b.m.example", "a.m.example:8443", "b.m.example:8443",
    "c.m.example:8444", "a.n.example.", "b.n.example.", "c.n.example."];
  const policy = "img-src 'self'";
  const { mended } = await read(policy, (await violationsOf(policy, images(ticked), [])).reports, true);
  assert.equal(mended, `${policy} https://*.m.example https://*.m.example:8443 https://*.n.example. https://c.m.example:8444 https://m.example`);

  const strangers = ["z.m.example:8444", "z.other.example.", "zm.example"];
  const after = await violationsOf(mended, images([...ticked, "z.m.example", ...strangers]), []);
  assert.deepEqual(JSON.parse(after.reports).map((report) => new URL(report.body.blockedURL).host).sort(), strangers);
  console.log(`And with wildcards: ${mended}`);
}

// Chromium stops at the first test that an object fails, so one message has to mend both.
async function tryObject() {
  const [policy, embed] = ["default-src 'self'", `<embed src="https://docs.example/a.pdf">`];
  const { mended } = await read(policy, (await violationsOf(policy, embed, [])).messages);
  assert.equal((await violationsOf(mended, embed, [])).reports, "[]");
  console.log(`And for a PDF: ${mended}`);
}

try {
  const policy = "default-src 'none'; base-uri 'none'; form-action 'none'";
  const before = await violationsOf(policy);
  const { kinds, mended } = await read(policy, before.messages);
  assert.equal(kinds.length, 17, `Only these were read: ${kinds}`);
  assert.deepEqual((await read(policy, before.reports)).kinds, kinds);

  const after = await violationsOf(mended);
  for (const violations of [after.messages, after.reports]) {
    assert.deepEqual((await read(mended, violations)).kinds, ["Event handlers", "Style attributes", "eval()"]);
  }
  console.log(`Read ${kinds.length} kinds, and Chromium obeyed: ${mended}`);
  await tryWildcards();
  await tryObject();
} finally {
  await quit();
}
