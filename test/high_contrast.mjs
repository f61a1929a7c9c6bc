#!/usr/bin/env node
// Looks at the built page's pixels with forced colors, which a page test can't turn on.
import assert from "node:assert/strict";
import { spawn } from "node:child_process";
import { once } from "node:events";
import { mkdirSync, mkdtempSync, readFileSync, rmSync, writeFileSync } from "node:fs";
import { createServer } from "node:http";
import { tmpdir } from "node:os";
import { extname, join } from "node:path";

const types = { ".html": "text/html", ".js": "text/javascript", ".css": "text/css" };
const server = createServer((request, response) => {
  const path = request.url === "/" ? "/index.html" : request.url;
  try {
    const body = readFileSync(join(process.env.SITE, path));
    response.writeHead(200, { "content-type": types[extname(path)] ?? "image/svg+xml" }).end(body);
  } catch {
    response.writeHead(404).end();
  }
}).listen(0, "127.0.0.1");

// It opens nothing but this page, and its sandbox can't start in most containers.
const profile = mkdtempSync(join(tmpdir(), "edgewise-"));
const chromium = spawn(
  process.env.CHROME_PATH ?? "chromium",
  ["--headless", "--no-sandbox", "--mute-audio", "--remote-debugging-pipe", `--user-data-dir=${profile}`],
  { stdio: ["ignore", "ignore", "ignore", "pipe", "pipe"], timeout: 240_000 },
);

// DevTools' messages are JSON, each followed by a zero byte.
const replies = [];
let unread = "", sessionId;
chromium.stdio[4].setEncoding("utf8").on("data", (text) => {
  const messages = (unread + text).split("\0");
  unread = messages.pop();
  for (const message of messages.map((it) => JSON.parse(it))) replies[message.id]?.(message);
});
chromium.on("exit", () => replies.forEach((reply) => reply({ error: "Chromium has gone" })));

async function send(method, params = {}) {
  const { result, error } = await new Promise((reply) => {
    const id = replies.push(reply) - 1;
    chromium.stdio[3].write(JSON.stringify({ id, method, params, sessionId }) + "\0");
  });
  assert.ifError(error);
  return result;
}

async function inPage(code, ...values) {
  const expression = `(${code})(...${JSON.stringify(values)})`;
  const answer = await send("Runtime.evaluate", { expression, awaitPromise: true, returnByValue: true });
  assert.ifError(answer.exceptionDetails?.exception.description);
  return answer.result.value;
}

// This runs in the page, whose frames then get a time that moves only in `ride`.
function takeOverTheClock() {
  const frame = requestAnimationFrame.bind(window);
  let now = 0;
  window.requestAnimationFrame = (callback) => frame(() => callback(now));
  window.ride = async (until) => {
    while (!document.querySelector("#speak")) await new Promise(frame);
    for (let i = 0; i < 3; i++) await new Promise(frame);
    while (now < until) {
      now = Math.min(now + 200, until);
      await new Promise(frame);
    }
    await new Promise(frame);
  };
}

const useTheme = (theme, forced = "active") => send("Emulation.setEmulatedMedia", {
  features: [{ name: "forced-colors", value: forced }, { name: "prefers-color-scheme", value: theme }],
});

async function click(label) {
  await inPage(async (label) => {
    const find = () => [...document.querySelectorAll("button")].find((it) => it.textContent === label);
    while (!find()) await new Promise((done) => setTimeout(done, 50));
    find().click();
  }, label);
}

const ride = (until) => inPage((until) => window.ride(until), until);

// Takes a picture, from which `standsOut` then says which pixels contrast 3 to 1 with the page.
async function look(name) {
  await inPage(() => {
    for (const it of document.getAnimations()) if (it.effect.getTiming().iterations === 1) it.finish();
  });
  const { data } = await send("Page.captureScreenshot");
  mkdirSync("tmp/screenshots", { recursive: true });
  writeFileSync(`tmp/screenshots/${name}.png`, data, "base64");
  await inPage(async (data) => {
    const picture = await createImageBitmap(new Blob([Uint8Array.from(atob(data), (it) => it.charCodeAt())]));
    const context = new OffscreenCanvas(picture.width, picture.height).getContext("2d");
    context.drawImage(picture, 0, 0);
    const light = (color) => [0.2126, 0.7152, 0.0722]
      .reduce((sum, weight, at) => sum + weight * (color[at] / 255) ** 2.2, 0.05);
    const pixel = (x, y) => context.getImageData(x, y, 1, 1).data;
    window.contrasts = (one, other) => Math.max(light(one) / light(other), light(other) / light(one)) >= 3;
    window.standsOut = (x, y) => contrasts(pixel(x, y), pixel(0, 0));
  }, data);
}

// How much of an element's width stands out, along a line that far above its bottom edge.
const filled = (selector, above) => inPage((selector, above) => {
  const box = document.querySelector(selector).getBoundingClientRect();
  let count = 0;
  for (let x = box.left; x < box.right; x++) count += standsOut(x, box.bottom - above);
  return count / box.width;
}, selector, above);

// Where something thicker than the track stands out, from 0 at Marlow Cross to 1 at Brack.
const trainAt = () => inPage(() => {
  const [from, to] = [...document.querySelectorAll(".route li")].map((it) => it.getBoundingClientRect());
  const found = [];
  for (let x = from.right + 2; x < to.left - 2; x++) if (standsOut(x, from.top + 1)) found.push(x);
  return found.length < 10 ? -1 : (found[found.length >> 1] - from.left - 4) / (to.left - from.left);
});

// Each bar, dot and line of the ride that's painted in ordinary colors and can't be told from the page in forced
// ones. The picture has a background of its own.
async function vanishing(theme) {
  await useTheme(theme, "none");
  await inPage(() => {
    window.paintOf = ([element, part]) => {
      const style = getComputedStyle(element, part);
      if (element instanceof SVGGeometryElement) return [style.stroke, style.fill];
      return [style.backgroundColor, style.outlineStyle === "none" ? "none" : style.outlineColor];
    };
    const isThin = (it) => it instanceof SVGGeometryElement || it.getBoundingClientRect().height <= 16;
    window.shapes = [...document.querySelectorAll(".page :not(.compartment *, button *)")]
      .flatMap((it) => isThin(it) ? [[it], [it, "::before"], [it, "::after"]] : [])
      .filter(([it, part]) => !part || getComputedStyle(it, part).content === '""')
      .filter((shape) => paintOf(shape).some((color) => color.startsWith("rgb(")));
  });
  await useTheme(theme);
  return inPage(() => {
    const page = getComputedStyle(document.body).backgroundColor;
    const channels = (color) => color.match(/[\d.]+/g).map(Number);
    const shows = (color) => color !== "none" && (channels(color)[3] ?? 1) > 0.5
      && contrasts(channels(color), channels(page));
    const name = ([it, part]) => `${it.parentElement.classList[0] ?? ""} ${it.tagName} ${it.classList[0] ?? part ?? ""}`;
    if (shapes.length < 20) return ["all that there is to look at"];
    return [...new Set(shapes.filter((it) => !paintOf(it).some(shows)).map((it) => name(it).trim()))];
  });
}

const faults = [];
function expectAbout(what, seen, wanted) {
  if (Math.abs(seen - wanted) > 0.04) faults.push(`${what} is ${seen.toFixed(2)}, and not ${wanted}`);
}

try {
  const { targetId } = await send("Target.createTarget", { url: "about:blank" });
  ({ sessionId } = await send("Target.attachToTarget", { targetId, flatten: true }));
  await send("Page.enable");
  await send("Page.addScriptToEvaluateOnNewDocument", { source: `(${takeOverTheClock})()` });
  await send("Emulation.setDeviceMetricsOverride", { width: 1280, height: 800, deviceScaleFactor: 1, mobile: false });

  for (const theme of ["light", "dark"]) {
    await useTheme(theme);
    await send("Page.navigate", { url: `http://127.0.0.1:${server.address().port}/` });
    await click("Take your seat");
    await ride(6700);
    await look(`contrast-${theme}-fresh`);
    expectAbout(`${theme}: the thought's time at 6.7`, await filled(".thought", 3), 0.94);
    await ride(24_200);
    await look(`contrast-${theme}-stale`);
    expectAbout(`${theme}: the thought's time at 24.2`, await filled(".thought", 3), 0.07);
    expectAbout(`${theme}: Mr. Pomfret's bar`, await filled(".voice-pomfret .story-bar", 2.5), 0.2);
    expectAbout(`${theme}: Teo's bar`, await filled(".voice-teo .story-bar", 2.5), 0);
    expectAbout(`${theme}: the train`, await trainAt(), 0.43);
    for (const shape of await vanishing(theme)) faults.push(`${theme}: ${shape} vanishes`);
  }
} finally {
  server.close();
  server.closeAllConnections();
  if (chromium.kill()) await once(chromium, "exit");
  rmSync(profile, { recursive: true, force: true, maxRetries: 10 });
}

for (const fault of faults) console.error(fault);
process.exitCode = faults.length > 0 ? 1 : 0;
