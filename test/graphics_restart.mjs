#!/usr/bin/env node
// Restarts Chromium's graphics under the built page, which a page test can't do. One visit is made
// twice, with restarts and without, and has to show the same picture and the same notes.
import { spawn } from "node:child_process";
import { once } from "node:events";
import { mkdtempSync, readFileSync, rmSync } from "node:fs";
import { createServer } from "node:http";
import { tmpdir } from "node:os";
import { extname, join } from "node:path";
import { setTimeout as sleep } from "node:timers/promises";

// The parts of a visit to valley 11, which opens paused. Each has a way to restart the graphics.
const parts = {
  "in a pause": async (tab, restart) => {
    await restart();
  },
  "before Play is pressed": async (tab, restart) => {
    await restart(() => tab.frames(1));
    await tab.press("p");
    await tab.frames(1);
  },
  "in play, with rain and a nudged goat": async (tab, restart) => {
    await tab.run(`document.querySelector(".herd button").click()`);
    for (const key of ["q", "t"]) await tab.press(key);
    await restart(() => tab.frames(1));
  },
  "as summer ends": async (tab, restart) => {
    await tab.press("3");
    await tab.skip(13);
    await tab.until(`document.querySelector(".date").textContent.includes("summer")`);
    await restart(() => tab.frames(1));
    await tab.press("p");
    await tab.until(`document.querySelector(".date").textContent.includes("autumn")`);
  },
  "while summer is fading into autumn": async (tab, restart) => {
    await restart();
  },
};

const types = { ".html": "text/html", ".js": "text/javascript", ".css": "text/css" };
const server = createServer((request, response) => {
  const path = new URL(request.url, "http://localhost").pathname.replace(/\/$/, "/index.html");
  try {
    const body = readFileSync(join(process.env.SITE, path));
    response.writeHead(200, { "content-type": types[extname(path)] ?? "text/plain" }).end(body);
  } catch {
    response.writeHead(404).end();
  }
}).listen(0, "127.0.0.1");
await once(server, "listening");

// Only a canvas on the GPU can be lost, so this has one in software.
const profile = mkdtempSync(join(tmpdir(), "graphics-restart-"));
const chromium = spawn(process.env.CHROME_PATH ?? process.env.CHROME ?? "chromium", [
  "--headless", "--remote-debugging-pipe", `--user-data-dir=${profile}`,
  "--use-angle=swiftshader", "--enable-unsafe-swiftshader", "--ignore-gpu-blocklist",
  "--enable-gpu-rasterization", "--disable-gpu-process-crash-limit",
  "--force-prefers-reduced-motion", "--window-size=720,700",
  ...(process.getuid() === 0 ? ["--no-sandbox"] : []),
], { stdio: ["ignore", "ignore", "ignore", "pipe", "pipe"] });

const replies = new Map();
let unread = "";
chromium.stdio[4].setEncoding("utf8").on("data", (text) => {
  const messages = (unread + text).split("\0");
  unread = messages.pop();
  for (const message of messages.map((it) => JSON.parse(it))) replies.get(message.id)?.(message);
});

async function send(method, params = {}, sessionId = undefined) {
  const id = replies.size + 1;
  const reply = new Promise((resolve) => replies.set(id, resolve));
  chromium.stdio[3].write(JSON.stringify({ id, method, params, sessionId }) + "\0");
  const { result, error } = await reply;
  if (error || result.exceptionDetails) throw new Error(JSON.stringify(error ?? result));
  return result;
}

// This runs in the tab. The page gets a frame only when it's given one, so two visits keep pace.
function prepare() {
  let waiting = [], now = 0;
  window.requestAnimationFrame = (callback) => waiting.push(callback);
  window.runFrames = async (count) => {
    for (let i = 0; i < count; i++) {
      now += 250;
      for (const callback of waiting.splice(0)) callback(now);
      await new Promise((resolve) => setTimeout(resolve));
    }
  };

  // Lines and shapes are slow on this GPU, so these frames go without.
  window.skipFrames = async (count) => {
    const pen = CanvasRenderingContext2D.prototype, { fill, stroke } = pen;
    pen.fill = pen.stroke = () => {};
    await runFrames(count);
    Object.assign(pen, { fill, stroke });
  };

  window.heard = [];
  for (const name of ["contextlost", "contextrestored"]) {
    window.addEventListener(name, () => heard.push(name), true);
  }

  // It reads a copy, since reading the slate itself would move that off the GPU.
  window.picture = () => {
    const pen = new OffscreenCanvas(560, 360).getContext("2d", { willReadFrequently: true });
    pen.drawImage(document.querySelector("canvas"), 0, 0, 560, 360);
    return [...pen.getImageData(0, 0, 560, 360).data];
  };
}

async function open() {
  const { targetId } = await send("Target.createTarget", { url: "about:blank" });
  const { sessionId } = await send("Target.attachToTarget", { targetId, flatten: true });
  const call = (method, params) => send(method, params, sessionId);
  const tab = {
    async run(expression) {
      const options = { expression, awaitPromise: true, returnByValue: true };
      return (await call("Runtime.evaluate", options)).result.value;
    },
    async until(expression) {
      while (!(await tab.run(expression))) await sleep(20);
    },
    // A frame is 15 ticks at an amble, and 150 at a gallop.
    frames: (count) => tab.run(`runFrames(${count})`),
    skip: (count) => tab.run(`skipFrames(${count})`),
    press: (key) => call("Input.dispatchKeyEvent", { type: "keyDown", key }),
    close: () => send("Target.closeTarget", { targetId }),
  };

  await call("Page.enable");
  await call("Page.addScriptToEvaluateOnNewDocument", { source: `(${prepare})()` });
  await call("Page.navigate", { url: `http://127.0.0.1:${server.address().port}/?valley=11` });
  await tab.until(`document.querySelector("canvas") !== null`);
  await tab.frames(2);
  return tab;
}

// `meanwhile` is what happens while the canvases are lost.
async function restart(tab, meanwhile) {
  await tab.run("heard = []");
  await send("Browser.crashGpuProcess");
  await tab.until(`heard.includes("contextlost")`);
  await meanwhile?.();
  await tab.until(`heard.includes("contextrestored")`);
}

// What shows after each part.
async function visit(is_restarted) {
  const tab = await open(), shown = {};
  for (const [name, part] of Object.entries(parts)) {
    await part(tab, (meanwhile) => (is_restarted ? restart(tab, meanwhile) : meanwhile?.()));
    await tab.frames(1);
    shown[name] = await tab.run(`({ picture: picture(), notes: document.body.innerText })`);
  }

  await tab.close();
  return shown;
}

async function compare_visits() {
  const visits = [await visit(false), await visit(true)];
  for (const name of Object.keys(parts)) {
    const [usual, restarted] = visits.map((shown) => shown[name]);
    if (new Set(usual.picture).size < 100) throw new Error(`${name}: the slate was never drawn`);
    const changed = usual.picture.filter((value, i) => value !== restarted.picture[i]).length;
    const share = ((100 * changed) / usual.picture.length).toFixed(1);
    const faults = [
      ...(changed > 0 ? [`${share}% of the picture differs`] : []),
      ...(usual.notes !== restarted.notes ? ["the notes differ"] : []),
    ];

    console.log(`A restart ${name}: ${faults.join(", and ") || "nothing is lost"}`);
    if (faults.length > 0) process.exitCode = 1;
  }
}

try {
  const too_long = sleep(240_000, null, { ref: false }).then(() => Promise.reject("timed out"));
  await Promise.race([compare_visits(), too_long]);
} finally {
  // Chromium closes when its pipe does.
  chromium.stdio[3].end();
  await once(chromium, "exit");
  server.close();
  rmSync(profile, { recursive: true, force: true, maxRetries: 5 });
}
