#!/usr/bin/env node
// Checks that Chromium still does what inline_cases.txt says. Each page has every kind of inline
// code, written in every way, and this looks at which of them took effect.
import { createHash } from "node:crypto";
import { readFileSync } from "node:fs";
import { setTimeout as sleep } from "node:timers/promises";
import { openTab, protectedPage, quit } from "./browser.mjs";

const kinds = ["script", "handler", "eval", "style", "attribute"];
const ways = ["plain", "nonce", "hash", "added"];

// Each piece of code hides its own paragraph, and no two pieces have the same hash.
function codeFor(kind, way) {
  if (kind === "style") return `#style_${way} { display: none }`;
  if (kind === "attribute") return `display: none; --way: ${way}`;
  return `${kind}_${way}.hidden = true`;
}

function markupFor(way) {
  const nonce = way === "nonce" ? 'nonce="abc"' : "";
  return `<script ${nonce}>${codeFor("script", way)}</script>
    <img ${nonce} src="" onerror="${codeFor("handler", way)}">
    <style ${nonce}>${codeFor("style", way)}</style>
    <p ${nonce} id="attribute_${way}" style="${codeFor("attribute", way)}"></p>`;
}

const paragraphs = kinds.slice(0, -1).flatMap((kind) => ways.map((way) => `<p id="${kind}_${way}"></p>`));
const markup = [...paragraphs, ...["plain", "nonce", "hash"].map(markupFor)].join("");
const hashes = kinds.map((kind) => `'sha256-${createHash("sha256").update(codeFor(kind, "hash")).digest("base64")}'`);

async function run(tab, expression) {
  const options = { expression, returnByValue: true, allowUnsafeEvalBlockedByCSP: false };
  return (await tab.send("Runtime.evaluate", options)).result.value;
}

async function outcomesOf(policies) {
  const page = protectedPage(policies.replaceAll("'sha256-HASH'", hashes.join(" ")), markup);
  const tab = await openTab("https://shop.example/page", () => page);
  while (await run(tab, "document.readyState") !== "complete") await sleep(20);
  await sleep(100);

  // A timer stands for a running script, since a sandbox stops one, and doesn't stop DevTools.
  const added = `Object.assign(document.createElement("script"), { text: "${codeFor("script", "added")}" })`;
  const trust = `trustedTypes.createPolicy("default", { createScript: (code) => code })`;
  await run(tab, `setTimeout(() => document.head.append(${added}))`);
  await run(tab, `setTimeout(() => eval("${codeFor("eval", "plain")}"))`);
  await run(tab, `setTimeout(() => { ${trust}; eval("${codeFor("eval", "added")}") })`);
  await sleep(200);

  const hidden = await run(tab, `[...document.querySelectorAll("p")].filter((p) => !p.checkVisibility()).map((p) => p.id)`);
  await tab.close();
  return kinds.map((kind) => {
    const worked = (way) => hidden.includes(`${kind}_${way}`);
    if (worked("plain")) return "all";
    if (worked("nonce") || worked("hash")) return "marked";
    return worked("added") ? "trusted" : "none";
  }).join(" ");
}

try {
  const text = readFileSync(new URL("../site/src/rules/inline_cases.txt", import.meta.url), "utf8");
  const cases = text.split("\n").filter((line) => line && !line.startsWith("#"));
  for (const line of cases) {
    const [recorded, policies] = line.split(" | ");
    const outcomes = await outcomesOf(policies);
    if (outcomes !== recorded) {
      console.log(`Chromium says "${outcomes}": ${line}`);
      process.exitCode = 1;
    }
  }
  console.log(`Tried ${cases.length} cases.`);
} finally {
  await quit();
}
