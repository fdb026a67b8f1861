// Opens the built page in Chromium, and times its steps. SITE is where it was built.
import assert from "node:assert/strict";
import { existsSync, readFileSync } from "node:fs";
import { setTimeout as sleep } from "node:timers/promises";
import { fileURLToPath } from "node:url";
import { html, openTab } from "./browser.mjs";

const site = process.env.SITE ?? fileURLToPath(new URL("../site/tmp/site", import.meta.url));

const limitMs = 30_000;

export async function timed(name, step) {
  const start = performance.now();
  await step();
  const ms = Math.round(performance.now() - start);
  console.log(`  ${name}: ${ms} ms`);
  assert.ok(ms < limitMs, `${name} stalled`);
}

function respond(url) {
  const path = new URL(url).pathname.replace(/^\/$/, "/index.html");
  if (!existsSync(site + path)) return [404, [html], ""];
  const type = { js: "text/javascript", css: "text/css" }[path.split(".").pop()] ?? "text/html";
  return [200, [`Content-Type: ${type}`], readFileSync(site + path, "utf8")];
}

// With a policy, this goes on to the Violations tab.
export async function openReader(policy) {
  const tab = await openTab("https://reader.example/", respond);

  // Calls `step` in the page, and gives its result once the page has been drawn again.
  async function run(step, ...values) {
    const expression = `(async () => {
      const result = (${step})(...${JSON.stringify(values)});
      await new Promise((done) => requestAnimationFrame(() => setTimeout(done)));
      return result;
    })()`;
    const reply = await tab.send("Runtime.evaluate", { expression, awaitPromise: true, returnByValue: true });
    if (reply?.exceptionDetails) throw new Error(reply.exceptionDetails.exception.description);
    return reply?.result.value;
  }

  const page = {
    close: tab.close,
    texts: (selector) => run((selector) => [...document.querySelectorAll(selector)].map((each) => each.textContent), selector),
    type: (selector, text) => run((selector, value) => {
      Object.assign(document.querySelector(selector), { value }).dispatchEvent(new Event("input", { bubbles: true }));
    }, selector, text),
    reload: async () => {
      await run(() => { window.isOld = true; });
      await tab.send("Page.reload");
      while (!(await run(() => !window.isOld && document.querySelector(".found li") !== null))) await sleep(50);
    },
    click: (name) => run((name) => {
      [...document.querySelectorAll("button, input")].find((each) => (each.ariaLabel ?? (each.labels[0] ?? each).textContent) === name).click();
    }, name),
  };

  // The table draws only the rows that are in view.
  await tab.send("Emulation.setDeviceMetricsOverride", { width: 1280, height: 2400, deviceScaleFactor: 1, mobile: false });
  await tab.send("Page.bringToFront");
  while (!(await page.texts("#policy"))?.length) await sleep(50);
  await page.type("#policy", policy);
  if (policy) await page.click("Violations");
  return page;
}
