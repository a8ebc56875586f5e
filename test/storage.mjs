#!/usr/bin/env node
// Tries the built page on Chromium's own storage. A page test can't, since its tabs take turns, and
// its full storage refuses even a write that needs no more room.
import assert from "node:assert/strict";
import { spawn, spawnSync } from "node:child_process";
import { once } from "node:events";
import fs from "node:fs";
import http from "node:http";
import os from "node:os";
import path from "node:path";
import { setTimeout as sleep } from "node:timers/promises";

const { SITE, SKIP_FILE, CHROME_PATH } = process.env;
const chrome = [CHROME_PATH, "chromium", "chromium-browser", "google-chrome"]
  .find(name => name && spawnSync(name, ["--version"]).status === 0);
if (!chrome) {
  fs.writeFileSync(SKIP_FILE, "Chromium isn't installed");
  process.exit(0);
}

const types = { ".html": "text/html", ".js": "text/javascript", ".css": "text/css" };
const server = http.createServer((request, response) => {
  const file = path.join(SITE, new URL(request.url, home).pathname.replace(/\/$/, "/index.html"));
  if (!fs.existsSync(file)) return response.writeHead(404).end();
  response.writeHead(200, { "content-type": types[path.extname(file)] ?? "text/plain" });
  response.end(fs.readFileSync(file));
}).listen(0, "127.0.0.1");
await once(server, "listening");
const home = `http://127.0.0.1:${server.address().port}/`;

// Chromium takes commands on one pipe and answers on another, with a zero byte after each.
const profile = fs.mkdtempSync(path.join(os.tmpdir(), "bend-"));
const browser = spawn(
  chrome,
  ["--headless", "--no-sandbox", "--remote-debugging-pipe", `--user-data-dir=${profile}`],
  { stdio: ["ignore", "ignore", "pipe", "pipe", "pipe"], timeout: 300_000 },
);
const calls = [];
let unread = "", log = "";
const stoppedEarly = () => assert.fail(`Chromium stopped early: ${log}`);
browser.stderr.on("data", text => log += text);
browser.on("close", stoppedEarly);
browser.stdio[4].setEncoding("utf8").on("data", text => {
  const replies = (unread + text).split("\0");
  unread = replies.pop();
  for (const reply of replies.map(it => JSON.parse(it))) calls[reply.id]?.(reply.result);
});

function send(method, params, sessionId) {
  browser.stdio[3].write(JSON.stringify({ id: calls.length, method, params, sessionId }) + "\0");
  return new Promise(resolve => calls.push(resolve));
}

async function until(what, condition) {
  for (const start = Date.now(); !(await condition()); await sleep(20)) {
    assert(Date.now() - start < 30_000, `gave up waiting for ${what}`);
  }
}

async function openTab(browserContextId, url) {
  const { targetId } = await send("Target.createTarget", { url, browserContextId });
  const { sessionId } = await send("Target.attachToTarget", { targetId, flatten: true });
  const run = async expression =>
    (await send("Runtime.evaluate", { expression, returnByValue: true }, sessionId))?.result.value;
  const loaded = () => until("the page", () =>
    run(`!window.isStale && !location.hash && !!document.querySelector(".summary")`));
  await loaded();
  return { run, reload: () => run(`window.isStale = true; location.reload()`).then(loaded) };
}

// The designs here are told apart by their entry speeds.
const entryIn = text => Number(/entered at (\d+)/i.exec(text)[1]);
const openEntry = async tab => entryIn(await tab.run(`document.querySelector(".summary").innerText`));

async function earlierEntries(tab) {
  const button = `[...document.querySelectorAll("button")].find(it => it.innerText.includes("Earlier"))`;
  if (!(await tab.run(`!!${button}`))) return [];
  await tab.run(`${button}.click()`);
  const items = () => tab.run(`[...document.querySelectorAll("[role=menuitem]")].map(it => it.textContent)`);
  await until("the menu", async () => (await items()).length > 0);
  return (await items()).map(entryIn);
}

const gt = { grip: 140, brakes: 130, power: 400, mass: 1250, top_speed: 300 };
const design = (pieces, entry) => JSON.stringify({
  pieces: Array.from({ length: pieces }, (_, id) => ({ id, shape: { straight: 300 } })),
  entry, car_a: gt, car_b: gt, is_comparing: false,
});
const link = entry => `${home}#${Buffer.from(design(1, entry)).toString("base64url")}`;

// Each try has storage of its own, in which the designer has saved seven pieces, entered at 99.
async function attempt(steps) {
  const { browserContextId } = await send("Target.createBrowserContext");
  const own = await openTab(browserContextId, home);
  await own.run(`localStorage.setItem("design", ${JSON.stringify(design(7, 99))})`);
  await own.reload();
  assert.equal(await openEntry(own), 99);
  await steps(own, url => openTab(browserContextId, url));
  await send("Target.disposeBrowserContext", { browserContextId });
}

async function linksAtOnce(own, open, entries) {
  const tabs = await Promise.all(entries.map(entry => open(link(entry))));

  // Nothing says when the last tab's writes have reached the others.
  await sleep(1000);
  await own.reload();
  for (const tab of [own, ...tabs]) {
    const [shown, listed] = [await openEntry(tab), await earlierEntries(tab)];
    const found = `${shown} is open, and [${listed}] listed`;
    assert(entries.includes(shown) && new Set(listed).size === listed.length, found);
    for (const entry of [99, ...entries]) assert(entry === shown || listed.includes(entry), found);
  }
}

async function linkWhenFull(own, open) {
  await own.run(`for (let size = 1 << 23, junk = ""; size > 0; size >>= 1) {
    try { localStorage.setItem("junk", junk + "x".repeat(size)); junk += "x".repeat(size); } catch {}
  }`);
  await sleep(1000);
  const tab = await open(link(51));
  assert.equal(await openEntry(tab), 51);
  const saysKept = await tab.run(`document.body.innerText.includes("under Earlier designs")`);
  await tab.reload();
  const [shown, listed] = [await openEntry(tab), await earlierEntries(tab)];
  assert(listed.includes(99) || (shown === 99 && !saysKept), `${shown} is open, and [${listed}] listed`);
}

try {
  await attempt(linkWhenFull);
  for (let i = 0; i < 3; i++) {
    await attempt((own, open) => linksAtOnce(own, open, [51, 52]));
    await attempt((own, open) => linksAtOnce(own, open, [51, 52, 53, 54]));
  }
} finally {
  server.close();
  browser.off("close", stoppedEarly);
  send("Browser.close");
  await once(browser, "exit");
  fs.rmSync(profile, { recursive: true, force: true, maxRetries: 5 });
}
