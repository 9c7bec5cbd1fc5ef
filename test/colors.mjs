#!/usr/bin/env node
// Checks that each mark that carries meaning stands out from what's behind it, in each set of
// colors that a person can choose. It's a script because a page test can't read a color.
import { spawn } from "node:child_process";
import { once } from "node:events";
import { mkdtempSync, readFileSync, rmSync } from "node:fs";
import { createServer } from "node:http";
import { tmpdir } from "node:os";
import { extname, join } from "node:path";

// Each is a selector, the property that colors it, and the least contrast that it needs.
const marks = [
  [".cycle", "border-top-color", 3],
  ["#answer mark", "background-color", 1.05],
  ["#answer mark", "color", 3],
  [".axis", "border-top-color", 3],
  [".axis.crowded::after", "background-color", 1.2],
  [".tick", "background-color", 3],
  [".gap-mark", "background-color", 3],
  [".catchment", "background-color", 1.2],
  [".pin", "border-left-color", 3],
  [".pin span, .arrow span, .tick-label b", "color", 3],
  [".arrow", "background-color", 3],
  [".arrow::after", "background-color", 3],
  [".needle", "border-top-color", 3],
];

// Its true answer repeats, and is so far from the computer's that the second line is crowded.
const address = "/?a=0.00004&op=divide&b=0.00009";

// This runs in the page. It lays the colors over each other on a canvas, as the browser does.
async function findFaint(marks) {
  while (!document.querySelector("#steps")) await new Promise((done) => setTimeout(done, 20));
  document.querySelector("#close-up [aria-label='Show all']").click();
  while (!document.querySelector(".gap-mark")) await new Promise((done) => setTimeout(done, 20));

  const pen = new OffscreenCanvas(1, 1).getContext("2d");
  const paint = (color) => {
    pen.fillStyle = color;
    pen.fillRect(0, 0, 1, 1);
  };
  const brightness = () => {
    const [red, green, blue] = pen.getImageData(0, 0, 1, 1).data;
    const light = (channel) => (channel / 255) ** 2.2;
    return 0.2126 * light(red) + 0.7152 * light(green) + 0.0722 * light(blue) + 0.05;
  };
  const paintDownTo = (element) => {
    if (!element) return paint("white");
    paintDownTo(element.parentElement);
    paint(getComputedStyle(element).backgroundColor);
  };

  return marks.flatMap(([selector, property, least]) => {
    const [plain, pseudo] = selector.split(/(?=::)/);
    const contrasts = [...document.querySelectorAll(plain)].map((element) => {
      if (!element.checkVisibility({ opacityProperty: true, visibilityProperty: true })) return 1;
      paintDownTo(property === "background-color" ? element.parentElement : element);
      const behind = brightness();
      paint(getComputedStyle(element, pseudo).getPropertyValue(property));
      return Math.max(brightness() / behind, behind / brightness());
    });
    if (contrasts.length === 0) return [`nothing matches ${selector}`];
    const worst = Math.min(...contrasts);
    return worst >= least ? [] : [`${selector} has a contrast of ${worst.toFixed(2)}`];
  });
}

const types = { ".html": "text/html", ".css": "text/css", ".js": "text/javascript" };
const server = createServer((request, response) => {
  const path = new URL(request.url, "http://site").pathname;
  const file = join(process.env.SITE, path === "/" ? "index.html" : path);
  try {
    const body = readFileSync(file);
    response.writeHead(200, { "content-type": types[extname(file)] ?? "text/plain" }).end(body);
  } catch {
    response.writeHead(404).end();
  }
});
await once(server.listen(0, "127.0.0.1"), "listening");

const profile = mkdtempSync(join(tmpdir(), "colors-"));
const flags = ["--headless", "--remote-debugging-pipe", `--user-data-dir=${profile}`];
if (process.env.STET_NO_BROWSER_SANDBOX) flags.push("--no-sandbox");
const browser = spawn(process.env.CHROME_PATH ?? "chromium", flags, {
  stdio: ["ignore", "ignore", "pipe", "pipe", "pipe"],
  timeout: 120_000,
});

// Its helpers can outlast it and still write to the profile. They share its standard error, so
// waiting for that to close waits for them too.
browser.stderr.resume();
const stopped = once(browser, "close");

// Chromium's messages are JSON, and each ends with a zero byte. A reply has its call's id, and an
// event has a method.
const waiting = new Map();
let unread = "";
browser.stdio[4].setEncoding("utf8").on("data", (chunk) => {
  const messages = (unread + chunk).split("\0");
  unread = messages.pop();
  for (const message of messages.map((text) => JSON.parse(text))) {
    waiting.get(message.id ?? message.method)?.(message);
  }
});

function hear(key) {
  const gone = stopped.then(() => ({ error: { message: "Chromium stopped" } }));
  return Promise.race([new Promise((heard) => waiting.set(key, heard)), gone]);
}

let calls = 0;
async function call(method, params, sessionId) {
  const id = ++calls;
  browser.stdio[3].write(`${JSON.stringify({ id, method, params, sessionId })}\0`);
  const { result, error } = await hear(id);
  if (error) throw new Error(`${method}: ${error.message}`);
  return result;
}

async function faintMarksIn(scheme, forced) {
  const { targetId } = await call("Target.createTarget", { url: "about:blank" });
  const { sessionId: tab } = await call("Target.attachToTarget", { targetId, flatten: true });
  const features = [
    { name: "prefers-color-scheme", value: scheme },
    { name: "forced-colors", value: forced },
  ];
  await call("Emulation.setEmulatedMedia", { features }, tab);
  await call("Page.enable", {}, tab);

  const loaded = hear("Page.loadEventFired");
  await call("Page.navigate", { url: `http://127.0.0.1:${server.address().port}${address}` }, tab);
  await loaded;

  const expression = `(${findFaint})(${JSON.stringify(marks)})`;
  const found = await call(
    "Runtime.evaluate",
    { expression, awaitPromise: true, returnByValue: true },
    tab,
  );
  if (found.exceptionDetails) throw new Error(found.result.description);
  return found.result.value;
}

try {
  for (const scheme of ["light", "dark"]) {
    for (const forced of ["none", "active"]) {
      for (const fault of await faintMarksIn(scheme, forced)) {
        console.error(`${scheme}${forced === "active" ? ", high contrast" : ""}: ${fault}`);
        process.exitCode = 1;
      }
    }
  }
} finally {
  browser.kill();
  await stopped;
  server.close();
  rmSync(profile, { recursive: true });
}
