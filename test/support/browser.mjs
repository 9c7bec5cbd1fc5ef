// Serves the built site and drives Chromium, for the scripts that see what a page test can't.
import { spawn } from "node:child_process";
import { once } from "node:events";
import { mkdtempSync, readFileSync, rmSync } from "node:fs";
import { createServer } from "node:http";
import { tmpdir } from "node:os";
import { extname, join } from "node:path";

const types = { ".html": "text/html", ".css": "text/css", ".js": "text/javascript" };
const server = createServer((request, response) => {
  const path = new URL(request.url, "http://site").pathname;
  const file = join(process.env.SITE, path === "/" ? "index.html" : path);
  try {
    const body = readFileSync(file);
    response.writeHead(200, { "content-type": types[extname(file)] ?? "text/plain" }).end(body);
  } catch {
    response.writeHead(404).end();
  }
});
await once(server.listen(0, "127.0.0.1"), "listening");

const profile = mkdtempSync(join(tmpdir(), "chromium-"));
const flags = ["--headless", "--remote-debugging-pipe", `--user-data-dir=${profile}`];
if (process.env.STET_NO_BROWSER_SANDBOX) flags.push("--no-sandbox");
const browser = spawn(process.env.CHROME_PATH ?? "chromium", flags, {
  stdio: ["ignore", "ignore", "pipe", "pipe", "pipe"],
  timeout: 120_000,
});

// Its helpers can outlast it and still write to the profile. They share its standard error, so
// waiting for that to close waits for them too.
browser.stderr.resume();
const stopped = once(browser, "close");

// Chromium's messages are JSON, and each ends with a zero byte. A reply has its call's id, and an
// event has a method.
const waiting = new Map();
let unread = "";
browser.stdio[4].setEncoding("utf8").on("data", (chunk) => {
  const messages = (unread + chunk).split("\0");
  unread = messages.pop();
  for (const message of messages.map((text) => JSON.parse(text))) {
    waiting.get(message.id ?? message.method)?.(message);
  }
});

function hear(key) {
  const gone = stopped.then(() => ({ error: { message: "Chromium stopped" } }));
  return Promise.race([new Promise((heard) => waiting.set(key, heard)), gone]);
}

let calls = 0;
async function call(method, params, sessionId) {
  const id = ++calls;
  browser.stdio[3].write(`${JSON.stringify({ id, method, params, sessionId })}\0`);
  const { result, error } = await hear(id);
  if (error) throw new Error(`${method}: ${error.message}`);
  return result;
}

// Opens an address of the site in a new tab, with these media features, such as a color scheme.
export async function openTab(address, features = []) {
  const { targetId } = await call("Target.createTarget", { url: "about:blank" });
  const { sessionId } = await call("Target.attachToTarget", { targetId, flatten: true });
  const tab = {
    call: (method, params) => call(method, params, sessionId),

    // Runs a function in the page, and returns its result.
    async run(work, ...values) {
      const expression = `(${work})(...${JSON.stringify(values)})`;
      const options = { expression, awaitPromise: true, returnByValue: true };
      const { result, exceptionDetails } = await tab.call("Runtime.evaluate", options);
      if (exceptionDetails) throw new Error(result.description);
      return result.value;
    },

    waitFor: (selector) =>
      tab.run(async (selector) => {
        while (!document.querySelector(selector)) await new Promise((done) => setTimeout(done, 20));
      }, selector),
  };
  await tab.call("Emulation.setEmulatedMedia", { features });
  await tab.call("Page.enable");

  const loaded = hear("Page.loadEventFired");
  await tab.call("Page.navigate", { url: `http://127.0.0.1:${server.address().port}${address}` });
  await loaded;
  await tab.waitFor("#explanation");
  return tab;
}

export async function closeBrowser() {
  browser.kill();
  await stopped;
  server.close();
  rmSync(profile, { recursive: true });
}
