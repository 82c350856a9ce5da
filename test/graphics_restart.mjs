#!/usr/bin/env node
// Restarts Chromium's graphics under the built page, which a page test can't do. Each visit is made
// twice, with a restart and without, and has to end with the same picture and the same notes.
import { spawn } from "node:child_process";
import { once } from "node:events";
import { mkdtempSync, readFileSync, rmSync } from "node:fs";
import { createServer } from "node:http";
import { tmpdir } from "node:os";
import { extname, join } from "node:path";
import { setTimeout as sleep } from "node:timers/promises";

// Each is given a tab that's paused at the start of valley 11, and a way to restart its graphics.
const visits = {
  "in a pause": async (tab, restart) => {
    await restart();
  },
};

const types = { ".html": "text/html", ".js": "text/javascript", ".css": "text/css" };
const server = createServer((request, response) => {
  const path = new URL(request.url, "http://localhost").pathname.replace(/\/$/, "/index.html");
  try {
    const body = readFileSync(join(process.env.SITE, path));
    response.writeHead(200, { "content-type": types[extname(path)] ?? "text/plain" }).end(body);
  } catch {
    response.writeHead(404).end();
  }
}).listen(0, "127.0.0.1");
await once(server, "listening");

// Only a canvas on the GPU can be lost, so this has one in software.
const profile = mkdtempSync(join(tmpdir(), "graphics-restart-"));
const chromium = spawn(process.env.CHROME_PATH ?? process.env.CHROME ?? "chromium", [
  "--headless", "--remote-debugging-pipe", `--user-data-dir=${profile}`,
  "--use-angle=swiftshader", "--enable-unsafe-swiftshader", "--ignore-gpu-blocklist",
  "--enable-gpu-rasterization", "--disable-gpu-process-crash-limit",
  "--force-prefers-reduced-motion", "--window-size=1440,900",
  ...(process.getuid() === 0 ? ["--no-sandbox"] : []),
], { stdio: ["ignore", "ignore", "ignore", "pipe", "pipe"] });

const replies = new Map();
let unread = "";
chromium.stdio[4].setEncoding("utf8").on("data", (text) => {
  const messages = (unread + text).split("\0");
  unread = messages.pop();
  for (const message of messages.map((it) => JSON.parse(it))) replies.get(message.id)?.(message);
});

async function send(method, params = {}, sessionId = undefined) {
  const id = replies.size + 1;
  const reply = new Promise((resolve) => replies.set(id, resolve));
  chromium.stdio[3].write(JSON.stringify({ id, method, params, sessionId }) + "\0");
  const { result, error } = await reply;
  if (error || result.exceptionDetails) throw new Error(JSON.stringify(error ?? result));
  return result;
}

// This runs in the tab. The page gets a frame only when it's given one, so two visits keep pace.
function prepare() {
  let waiting = [], now = 0;
  window.requestAnimationFrame = (callback) => waiting.push(callback);
  window.runFrames = async (count) => {
    for (let i = 0; i < count; i++) {
      now += 250;
      for (const callback of waiting.splice(0)) callback(now);
      await new Promise((resolve) => setTimeout(resolve));
    }
  };

  window.events = [];
  for (const name of ["contextlost", "contextrestored"]) {
    window.addEventListener(name, () => events.push(name), true);
  }

  // It reads a copy, since reading the slate itself would move that off the GPU.
  window.picture = () => {
    const pen = new OffscreenCanvas(560, 360).getContext("2d", { willReadFrequently: true });
    pen.drawImage(document.querySelector("canvas"), 0, 0, 560, 360);
    return [...pen.getImageData(0, 0, 560, 360).data];
  };
}

async function open() {
  const { targetId } = await send("Target.createTarget", { url: "about:blank" });
  const { sessionId } = await send("Target.attachToTarget", { targetId, flatten: true });
  const call = (method, params) => send(method, params, sessionId);
  const tab = {
    async run(expression) {
      const options = { expression, awaitPromise: true, returnByValue: true };
      return (await call("Runtime.evaluate", options)).result.value;
    },
    async until(expression) {
      while (!(await tab.run(expression))) await sleep(20);
    },
    // A frame is 15 ticks at an amble, and 150 at a gallop.
    frames: (count) => tab.run(`runFrames(${count})`),
    press: (key) => call("Input.dispatchKeyEvent", { type: "keyDown", key }),
    close: () => send("Target.closeTarget", { targetId }),
  };

  await call("Page.enable");
  await call("Page.addScriptToEvaluateOnNewDocument", { source: `(${prepare})()` });
  await call("Page.navigate", { url: `http://127.0.0.1:${server.address().port}/?valley=11` });
  await tab.until(`document.querySelector("canvas") !== null`);
  await tab.frames(2);
  return tab;
}

// `meanwhile` is what happens while the canvas is lost.
async function restart(tab, meanwhile) {
  await tab.run("events.length = 0");
  await send("Browser.crashGpuProcess");
  await tab.until(`events.includes("contextlost")`);
  await meanwhile?.();
  await tab.until(`events.includes("contextrestored")`);
}

async function outcome(visit, is_restarted) {
  const tab = await open();
  await visit(tab, (meanwhile) => (is_restarted ? restart(tab, meanwhile) : meanwhile?.()));
  await tab.frames(1);
  const [picture, notes] = await tab.run(`[picture(), document.querySelector("main").innerText]`);
  await tab.close();
  return { picture, notes };
}

async function check_visits() {
  for (const [name, visit] of Object.entries(visits)) {
    const [usual, restarted] = [await outcome(visit, false), await outcome(visit, true)];
    if (new Set(usual.picture).size < 100) throw new Error(`${name}: the slate was never drawn`);
    const changed = usual.picture.filter((value, i) => value !== restarted.picture[i]).length;
    const share = ((100 * changed) / usual.picture.length).toFixed(1);
    const faults = [
      ...(changed > 0 ? [`${share}% of the picture differs`] : []),
      ...(usual.notes !== restarted.notes ? ["the notes differ"] : []),
    ];

    console.log(`A restart ${name}: ${faults.join(", and ") || "nothing is lost"}`);
    if (faults.length > 0) process.exitCode = 1;
  }
}

try {
  const too_long = sleep(240_000, null, { ref: false }).then(() => Promise.reject("timed out"));
  await Promise.race([check_visits(), too_long]);
} finally {
  // Chromium closes when its pipe does.
  chromium.stdio[3].end();
  await once(chromium, "exit");
  server.close();
  rmSync(profile, { recursive: true, force: true, maxRetries: 5 });
}
