#!/usr/bin/env node
// Checks that Chromium still does what browser_cases.txt says. Every request is answered over the
// DevTools pipe, so there's no server and nothing reaches a network.
import { spawn } from "node:child_process";
import { once } from "node:events";
import { mkdtempSync, readFileSync, rmSync } from "node:fs";
import { tmpdir } from "node:os";
import { join } from "node:path";
import { setTimeout as sleep } from "node:timers/promises";

// Chromium reports a violation, but says nothing when there's none, so each case gets this long.
const patienceMs = 700;

function readCases() {
  const text = readFileSync(new URL("../site/src/rules/browser_cases.txt", import.meta.url), "utf8");
  const cases = [];
  let site;
  for (const line of text.split("\n")) {
    if (line.startsWith("site ")) site = line.slice(5);
    else if (line && !line.startsWith("#")) {
      const [outcome, kind, policy, address, how = ""] = line.split(" | ");
      cases.push({ line, site, outcome, kind, policy, address, how });
    }
  }
  return cases;
}

// How a page makes the case's request: by its markup, or by a script that's run in it.
function pageFor({ site, kind, address, how }) {
  const url = how === "redirected" ? `${site}/redirect` : address;
  const attribute = how.includes(" ") ? `${how.replace(" ", '="')}" crossorigin` : "";
  if (how === "added") {
    return { script: `document.head.append(Object.assign(document.createElement("script"), { src: "${url}" }))` };
  }
  return {
    script: { markup: `<script src="${url}" ${attribute}></script>` },
    style: { markup: `<link rel="stylesheet" href="${url}" ${attribute}>` },
    image: { markup: `<img src="${url}">` },
    font: { script: `new FontFace("a", "url(${url})").load()` },
    media: { markup: `<video src="${url}"></video>` },
    connection: { script: url.startsWith("ws") ? `new WebSocket("${url}")` : `fetch("${url}")` },
    frame: { markup: `<iframe src="${url}"></iframe>` },
    worker: { script: `new Worker("${url}")` },
    object: { markup: `<object data="${url}"></object>` },
    form: { markup: `<form action="${url}"></form>`, script: "document.forms[0].submit()" },
    base: { markup: `<base href="${url}">` },
    ancestor: {},
  }[kind];
}

function responseFor(url, testCase) {
  const { site, kind, policy, address } = testCase;
  const html = "Content-Type: text/html";
  if (url === `${site}/redirect`) return [302, [`Location: ${address}`], ""];
  if (url === `${site}/page`) {
    return [200, [html, `Content-Security-Policy: ${policy}`], pageFor(testCase).markup ?? ""];
  }
  if (kind === "ancestor") return [200, [html], `<iframe src="${site}/page"></iframe>`];
  return [204, ["Access-Control-Allow-Origin: *"], ""];
}

function launch(profile, onEvent) {
  const flags = [
    "--headless", "--no-sandbox", "--remote-debugging-pipe", `--user-data-dir=${profile}`,
    "--host-resolver-rules=MAP * ~NOTFOUND", "--disable-site-isolation-trials",
  ];
  const stdio = ["ignore", "ignore", "ignore", "pipe", "pipe"];
  const child = spawn(process.env.CHROME_PATH || "chromium", flags, { stdio, timeout: 300_000 });
  const replies = [];
  let unread = "";
  child.stdio[4].setEncoding("utf8").on("data", (chunk) => {
    const messages = (unread + chunk).split("\0");
    unread = messages.pop();
    for (const message of messages.map((text) => JSON.parse(text))) {
      if (message.id) replies[message.id - 1](message.result);
      else onEvent(message);
    }
  });
  const send = (method, params, sessionId) => new Promise((resolve) => {
    child.stdio[3].write(`${JSON.stringify({ id: replies.push(resolve), method, params, sessionId })}\0`);
  });
  return { child, send };
}

const base64 = (text) => Buffer.from(text).toString("base64");
const tabs = new Map();
const profile = mkdtempSync(join(tmpdir(), "policy-cases-"));

const { child, send } = launch(profile, ({ method, params, sessionId }) => {
  const tab = tabs.get(sessionId);
  if (method === "Fetch.requestPaused") {
    const [responseCode, headers, body] = responseFor(params.request.url, tab.testCase);
    const response = { responseCode, binaryResponseHeaders: base64(headers.join("\0")), body: base64(body) };
    send("Fetch.fulfillRequest", { requestId: params.requestId, ...response }, sessionId);
  } else if (method === "Audits.issueAdded") {
    const violation = params.issue.details.contentSecurityPolicyIssueDetails;
    if (violation && !violation.blockedURL?.endsWith("/favicon.ico")) tab.outcome = "blocked";
  }
});

async function outcomeOf(testCase) {
  const { targetId } = await send("Target.createTarget", { url: "about:blank" });
  const { sessionId } = await send("Target.attachToTarget", { targetId, flatten: true });
  tabs.set(sessionId, { testCase, outcome: "allowed" });
  await send("Fetch.enable", {}, sessionId);
  await send("Audits.enable", {}, sessionId);
  const url = testCase.kind === "ancestor" ? testCase.address : `${testCase.site}/page`;
  const { errorText } = await send("Page.navigate", { url }, sessionId);
  if (errorText) throw new Error(`${url} didn't load: ${errorText}`);
  await sleep(patienceMs);
  const { script } = pageFor(testCase);
  if (script) {
    await send("Runtime.evaluate", { expression: script }, sessionId);
    await sleep(patienceMs);
  }
  await send("Target.closeTarget", { targetId });
  return tabs.get(sessionId).outcome;
}

try {
  const cases = readCases();
  for (const testCase of cases) {
    if (await outcomeOf(testCase) !== testCase.outcome) {
      console.log(`Chromium disagrees on ${testCase.site}: ${testCase.line}`);
      process.exitCode = 1;
    }
  }
  console.log(`Tried ${cases.length} cases.`);
} finally {
  send("Browser.close");
  await once(child, "exit");
  rmSync(profile, { recursive: true, force: true, maxRetries: 5 });
}
