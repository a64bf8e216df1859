#!/usr/bin/env node
// Restarts Chromium's GPU process under the built page, which wipes its canvases and their pens.
// A page test can't do that, so this drives a Chromium of its own.
import assert from "node:assert/strict";
import { spawn } from "node:child_process";
import { once } from "node:events";
import { mkdtempSync, readFileSync, rmSync } from "node:fs";
import { createServer } from "node:http";
import { tmpdir } from "node:os";
import { extname, join } from "node:path";

const types = { ".html": "text/html", ".js": "text/javascript", ".svg": "image/svg+xml" };
const server = createServer((request, response) => {
  const path = request.url === "/" ? "/index.html" : request.url;
  try {
    const body = readFileSync(join(process.env.SITE, path));
    response.writeHead(200, { "content-type": types[extname(path)] ?? "text/plain" }).end(body);
  } catch {
    response.writeHead(404).end();
  }
}).listen(0, "127.0.0.1");

// Only a canvas on the GPU can be lost, so SwiftShader stands in for one.
const profile = mkdtempSync(join(tmpdir(), "hollandaise-"));
const chromium = spawn(
  process.env.CHROME_PATH || process.env.CHROME || "chromium",
  [
    "--headless", "--remote-debugging-pipe", `--user-data-dir=${profile}`,
    "--use-angle=swiftshader", "--enable-unsafe-swiftshader", "--ignore-gpu-blocklist",
    "--enable-gpu-rasterization", "--disable-gpu-process-crash-limit",
    "--disable-background-networking", ...(process.getuid() === 0 ? ["--no-sandbox"] : []),
  ],
  { stdio: ["ignore", "ignore", "ignore", "pipe", "pipe"] },
);

const replies = new Map();
let unread = "", session;
chromium.stdio[4].setEncoding("utf8").on("data", (text) => {
  const messages = (unread + text).split("\0");
  unread = messages.pop();
  for (const message of messages.map((it) => JSON.parse(it))) replies.get(message.id)?.(message);
});

async function send(method, params = {}) {
  const id = replies.size + 1;
  const sessionId = /^(Browser|Target)\./.test(method) ? undefined : session;
  chromium.stdio[3].write(JSON.stringify({ id, method, params, sessionId }) + "\0");
  const { result, error } = await new Promise((resolve) => replies.set(id, resolve));
  assert.ifError(error ?? result.exceptionDetails);
  return result;
}

async function inPage(code, ...values) {
  const expression = `(${code})(...${JSON.stringify(values)})`;
  const params = { expression, awaitPromise: true, returnByValue: true };
  return (await send("Runtime.evaluate", params)).result.value;
}

const frames = (count) => inPage(async (count) => {
  while (count-- > 0) await new Promise(requestAnimationFrame);
}, count);

// A second, and then enough frames that a slow machine doesn't fail.
async function settle() {
  await new Promise((resolve) => setTimeout(resolve, 1000));
  await frames(10);
}

const text = (selector) => inPage((it) => document.querySelector(it)?.textContent, selector);
const click = (selector) => inPage((it) => document.querySelector(it).click(), selector);

async function press(...keys) {
  for (const key of keys) {
    for (const type of ["keyDown", "keyUp"]) await send("Input.dispatchKeyEvent", { type, key });
  }
}

// A small copy of each canvas. Reading one directly would take it off the GPU.
const thumbnails = () => inPage(() => [...document.querySelectorAll("canvas")].map((canvas) => {
  const pen = new OffscreenCanvas(24, 24).getContext("2d", { willReadFrequently: true });
  pen.imageSmoothingQuality = "high";
  pen.drawImage(canvas, 0, 0, 24, 24);
  return [...pen.getImageData(0, 0, 24, 24).data];
}));

async function resetGraphics() {
  await inPage(() => {
    window.restored = Promise.all([...document.querySelectorAll("canvas")].map((canvas) =>
      new Promise((resolve) => canvas.addEventListener("contextrestored", resolve))));
  });
  await send("Browser.crashGpuProcess");
  await inPage(async () => void (await window.restored));
  await settle();
}

const mean = (numbers) => numbers.reduce((sum, it) => sum + it) / numbers.length;

// The magnifier's droplets drift, so only opacity is compared place by place, and color as a whole.
function difference(before, after) {
  const changes = after.map((byte, at) => byte - before[at]);
  const channel = (index) => changes.filter((_, at) => at % 4 === index);
  const colors = [0, 1, 2].map((index) => Math.abs(mean(channel(index))));
  return Math.max(mean(channel(3).map(Math.abs)), ...colors);
}

// Of 255. The flame, the whisk and the droplets move by well under this.
const mostDifference = 8;

async function expectToSurviveReset(when) {
  const [before, butter] = [await thumbnails(), await text("#jug")];
  assert(before.length > 0 && before.every((bytes) => bytes.some((byte) => byte > 0)));
  await resetGraphics();
  for (const [i, after] of (await thumbnails()).entries()) {
    const change = difference(before[i], after);
    assert(change < mostDifference, `${when}, canvas ${i} differs by ${change.toFixed(1)}`);
  }

  assert.equal(await text("#jug"), butter);
}

async function cook() {
  const { targetId } = await send("Target.createTarget", { url: "about:blank" });
  session = (await send("Target.attachToTarget", { targetId, flatten: true })).sessionId;
  const window = { width: 1280, height: 800, deviceScaleFactor: 1, mobile: false };
  await send("Emulation.setDeviceMetricsOverride", window);
  await send("Page.navigate", { url: `http://127.0.0.1:${server.address().port}/` });
  while (!(await text("#jug"))) await frames(1);

  // This is the butter of a thread that's poured for 20 seconds, in less time.
  await press("4", "a");
  while (parseInt(await text("#jug")) > 90) await frames(1);
  await press("1", "a");
  for (let i = 0; i < 3; i++) await settle();
  await expectToSurviveReset("while cooking");

  for (const type of ["mousePressed", "mouseReleased"]) {
    await send("Input.dispatchMouseEvent", { type, x: 106, y: 438, button: "left", clickCount: 1 });
  }

  await settle();
  assert.equal(await text("#seasonings"), "5 squeezes, 6 pinches");

  // Nothing cooks behind a dialog, but the picture can still be seen there.
  await click("[aria-label='How it works']");
  await settle();
  await expectToSurviveReset("behind the help");
  await click("dialog button");
  await frames(1);
  await expectToSurviveReset("after the help");

  // Starting over makes new canvases.
  await click("header button:nth-of-type(2)");
  await settle();
  assert.equal(await text("#jug"), "150 g in the jug");
  await expectToSurviveReset("in a new bowl");
}

const tooLong = new Promise((_, reject) => {
  setTimeout(reject, 300_000, new Error("timed out")).unref();
});
try {
  await Promise.race([cook(), tooLong]);
} finally {
  server.close();
  void send("Browser.close");
  setTimeout(() => chromium.kill("SIGKILL"), 10_000).unref();
  await once(chromium, "close");
  rmSync(profile, { recursive: true, force: true, maxRetries: 5 });
}
