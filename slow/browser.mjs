// Drives Chromium. Every request is answered over the DevTools pipe, so there's no server and
// nothing reaches a network.
import { spawn } from "node:child_process";
import { once } from "node:events";
import { mkdtempSync, rmSync } from "node:fs";
import { tmpdir } from "node:os";
import { join } from "node:path";

function launch(profile, onEvent) {
  const flags = [
    "--headless", "--no-sandbox", "--remote-debugging-pipe", `--user-data-dir=${profile}`,
    "--host-resolver-rules=MAP * ~NOTFOUND", "--disable-site-isolation-trials",
  ];
  const stdio = ["ignore", "ignore", "ignore", "pipe", "pipe"];
  const child = spawn(process.env.CHROME_PATH || "chromium", flags, { stdio, timeout: 600_000 });
  const replies = [];
  let unread = "";
  child.stdio[4].setEncoding("utf8").on("data", (chunk) => {
    const messages = (unread + chunk).split("\0");
    unread = messages.pop();
    for (const message of messages.map((text) => JSON.parse(text))) {
      if (message.id) replies[message.id - 1](message.result);
      else onEvent(message);
    }
  });
  const send = (method, params, sessionId) => new Promise((resolve) => {
    child.stdio[3].write(`${JSON.stringify({ id: replies.push(resolve), method, params, sessionId })}\0`);
  });
  return { child, send };
}

const base64 = (text) => Buffer.from(text).toString("base64");
const tabs = new Map();
const profile = mkdtempSync(join(tmpdir(), "policy-cases-"));

const { child, send } = launch(profile, ({ method, params, sessionId }) => {
  const tab = tabs.get(sessionId);
  if (method === "Fetch.requestPaused") {
    tab.requests.push(params.request.url);
    const [responseCode, headers, body] = tab.respond(params.request.url);
    const response = { responseCode, binaryResponseHeaders: base64(headers.join("\0")), body: base64(body) };
    tab.send("Fetch.fulfillRequest", { requestId: params.requestId, ...response });
  } else if (method === "Audits.issueAdded") tab.issues.push(params.issue.details);
  else if (method === "Log.entryAdded") tab.log.push(params.entry.text);
});

// Opens `url` in a tab of its own. `respond` gives a status, headers and a body for each address.
export async function openTab(url, respond) {
  const { targetId } = await send("Target.createTarget", { url: "about:blank" });
  const { sessionId } = await send("Target.attachToTarget", { targetId, flatten: true });
  const tab = {
    respond, requests: [], issues: [], log: [],
    send: (method, params = {}) => send(method, params, sessionId),
    close: () => send("Target.closeTarget", { targetId }),
  };
  tabs.set(sessionId, tab);
  for (const domain of ["Fetch", "Audits", "Log"]) await tab.send(`${domain}.enable`);
  const { errorText } = await tab.send("Page.navigate", { url });
  if (errorText) throw new Error(`${url} didn't load: ${errorText}`);
  return tab;
}

export async function quit() {
  send("Browser.close");
  await once(child, "exit");
  rmSync(profile, { recursive: true, force: true, maxRetries: 5 });
}

export const html = "Content-Type: text/html";

// The response for a page that has a case's policies, each in its header or its tag.
export function protectedPage(policies, markup) {
  const headers = [html];
  let tags = "";
  for (const written of policies.split(" + ")) {
    const [, meta, reportOnly, policy] = written.match(/^(meta )?(report-only )?(.*)/);
    const name = `Content-Security-Policy${reportOnly ? "-Report-Only" : ""}`;
    if (meta) tags += `<meta http-equiv="${name}" content="${policy}">`;
    else headers.push(`${name}: ${policy}`);
  }
  return [200, headers, `<meta charset="utf-8">${tags}${markup}`];
}
