#!/usr/bin/env node
// Checks that Chromium still does what browser_cases.txt says. With an argument, it tries only the
// cases that have that text.
import { readFileSync } from "node:fs";
import { setTimeout as sleep } from "node:timers/promises";
import { html, openTab, protectedPage, quit } from "./browser.mjs";

// Chromium reports a violation, but says nothing when there's none, so each case gets this long.
const patienceMs = 700;

// An object whose picture doesn't load is tried again as a frame, so it gets a real one.
const picture = Buffer.from("R0lGODlhAQABAAAAACH5BAEKAAEALAAAAAABAAEAAAICTAEAOw==", "base64");

function readCases() {
  const text = readFileSync(new URL("../site/src/rules/browser_cases.txt", import.meta.url), "utf8");
  const cases = [];
  let site;
  for (const line of text.split("\n")) {
    if (line.startsWith("site ")) site = line.slice(5);
    else if (line && !line.startsWith("#")) {
      const [outcome, kind, policy, address, how = ""] = line.split(" | ");
      cases.push({ line, site, outcome, kind, policy, address, how });
    }
  }
  return cases;
}

// How a page makes the case's request: by its markup, or by a script that's run in it.
function pageFor({ site, kind, address, how }) {
  const url = how === "redirected" ? `${site}/redirect` : address;
  const attribute = how.includes(" ") ? `${how.replace(" ", '="')}" crossorigin` : "";
  if (how === "added") {
    return { script: `document.head.append(Object.assign(document.createElement("script"), { src: "${url}" }))` };
  }
  return {
    script: { markup: `<script src="${url}" ${attribute}></script>` },
    style: { markup: `<link rel="stylesheet" href="${url}" ${attribute}>` },
    image: { markup: `<img src="${url}">` },
    font: { script: `new FontFace("a", "url(${url})").load()` },
    media: { markup: `<video src="${url}"></video>` },
    connection: { script: url.startsWith("ws") ? `new WebSocket("${url}")` : `fetch("${url}")` },
    frame: { markup: `<iframe src="${url}"></iframe>` },
    worker: { script: `new Worker("${url}")` },
    manifest: { markup: `<link rel="manifest" href="${url}">` },
    object: { markup: `<object data="${url}"></object>` },
    form: { markup: `<form action="${url}"></form>`, script: "document.forms[0].submit()" },
    base: { markup: `<base href="${url}">` },
    ancestor: {},
  }[kind];
}

function responseFor(url, testCase) {
  const { site, kind, policy, address } = testCase;
  if (url === `${site}/redirect`) return [302, [`Location: ${address}`], ""];
  if (url === `${site}/page`) return protectedPage(policy, pageFor(testCase).markup ?? "");
  if (kind === "ancestor") return [200, [html], `<iframe src="${site}/page"></iframe>`];
  if (kind === "object" && /\.(png|jpe?g|gif|webp)$/i.test(new URL(url).pathname)) {
    return [200, ["Content-Type: image/gif"], picture];
  }
  return [204, ["Access-Control-Allow-Origin: *"], ""];
}

function outcomeIn(tab, { kind, address }) {
  const violations = tab.issues
    .map((issue) => issue.contentSecurityPolicyIssueDetails)
    .filter((violation) => violation && !violation.blockedURL?.endsWith("/favicon.ico"));
  if (violations.some((violation) => !violation.isReportOnly)) return "blocked";

  // A sandboxed page fetches its scripts ahead of time, and then doesn't run them.
  if (kind === "script" && tab.log.some((text) => text.startsWith("Blocked script"))) return "sandboxed";

  // Silence alone isn't a yes, wherever the request itself can be seen.
  const canBeSeen = address.startsWith("http") && kind !== "base";
  if (canBeSeen && tab.requests.every((url) => /\/(page|redirect|favicon\.ico)$/.test(url))) {
    if (tab.log.some((text) => text.includes("sandboxed"))) return "sandboxed";
    return tab.log.some((text) => text.startsWith("Mixed Content")) ? "mixed" : "never requested";
  }
  return violations.length > 0 ? "reported" : "allowed";
}

async function outcomeOf(testCase) {
  const url = testCase.kind === "ancestor" ? testCase.address : `${testCase.site}/page`;
  const tab = await openTab(url, (requested) => responseFor(requested, testCase));
  await sleep(patienceMs);
  const { script } = pageFor(testCase);
  if (script || testCase.kind === "manifest") {
    await (script ? tab.send("Runtime.evaluate", { expression: script }) : tab.send("Page.getAppManifest"));
    await sleep(patienceMs);
  }
  await tab.close();
  return outcomeIn(tab, testCase);
}

try {
  const cases = readCases().filter(({ line }) => line.includes(process.argv[2] ?? ""));
  for (const testCase of cases) {
    const outcome = await outcomeOf(testCase);
    if (outcome !== testCase.outcome) {
      console.log(`Chromium says "${outcome}" on ${testCase.site}: ${testCase.line}`);
      process.exitCode = 1;
    }
  }
  console.log(`Tried ${cases.length} cases.`);
} finally {
  await quit();
}
