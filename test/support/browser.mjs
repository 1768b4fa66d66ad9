// Opens the built page in Chromium, from a server that decides when the worker's script arrives.
// A page test can't do that, since its worker always answers in 10 ms.
import assert from "node:assert/strict";
import { spawn } from "node:child_process";
import { once } from "node:events";
import { mkdtemp, readFile, rm } from "node:fs/promises";
import { createServer } from "node:http";
import { tmpdir } from "node:os";
import { extname, join } from "node:path";
import { after } from "node:test";
import { setTimeout as sleep } from "node:timers/promises";

const { SITE, CHROME, CHROME_PATH } = process.env;
const profile = await mkdtemp(join(tmpdir(), "masks-"));

// Chromium can't use its sandbox as root.
const sandbox = process.getuid() === 0 ? ["--no-sandbox"] : [];
const chromium = spawn(
  CHROME ?? CHROME_PATH ?? "chromium",
  ["--headless", ...sandbox, "--remote-debugging-pipe", `--user-data-dir=${profile}`],
  { stdio: ["ignore", "ignore", "ignore", "pipe", "pipe"], timeout: 300_000 },
);

after(async () => {
  send("Browser.close");
  await once(chromium, "exit");
  await rm(profile, { recursive: true, force: true, maxRetries: 5 });
});

// Chromium's debugging protocol is JSON, with a zero byte after each message.
const replies = [];
let unread = "";
chromium.stdio[4].setEncoding("utf8").on("data", (text) => {
  const messages = (unread + text).split("\0");
  unread = messages.pop();
  for (const message of messages.map((line) => JSON.parse(line))) replies[message.id]?.(message);
});

async function send(method, params = {}, sessionId) {
  const { result, error } = await new Promise((resolve) => {
    const id = replies.push(resolve) - 1;
    chromium.stdio[3].write(JSON.stringify({ id, method, params, sessionId }) + "\0");
  });
  assert.ifError(error ?? result.exceptionDetails);
  return result;
}

// Nothing is cached, so each new worker asks for its script again.
async function serve(test, download) {
  const types = { ".html": "text/html", ".js": "text/javascript", ".svg": "image/svg+xml" };
  let downloads = 0;
  const server = createServer(async (request, response) => {
    const path = request.url === "/" ? "/index.html" : request.url;
    if (path.includes("/worker-")) {
      downloads += 1;
      if (!(await download())) return response.writeHead(503).end();
    }

    response.writeHead(200, { "content-type": types[extname(path)], "cache-control": "no-store" });
    response.end(await readFile(join(SITE, path)));
  });
  test.after(() => {
    server.close().closeAllConnections();
    assert(downloads > 0, "the page never asked for the worker's script");
  });
  await once(server.listen(0, "127.0.0.1"), "listening");
  return `http://127.0.0.1:${server.address().port}/`;
}

// Each request for the worker's script waits for `download()`, and fails if that gives false.
export async function open(test, saved, download) {
  const { browserContextId } = await send("Target.createBrowserContext");
  const { targetId } = await send("Target.createTarget", { url: "about:blank", browserContextId });
  const { sessionId } = await send("Target.attachToTarget", { targetId, flatten: true });
  const call = (method, params) => send(method, params, sessionId);
  const run = async (expression) =>
    (await call("Runtime.evaluate", { expression, returnByValue: true })).result.value;
  const all = (selector) => `[...document.querySelectorAll(${JSON.stringify(selector)})]`;

  const tab = {
    texts: (selector) => run(`${all(selector)}.map((element) => element.textContent)`),
    async click(selector) {
      await tab.waitFor(selector, 2);
      await run(`${all(selector)}[0].click()`);
    },
    press: (key) => call("Input.dispatchKeyEvent", { type: "keyDown", key }),
    slowDown: (rate) => call("Emulation.setCPUThrottlingRate", { rate }),
    async waitFor(selector, seconds) {
      const deadline = Date.now() + 1000 * seconds;
      while ((await tab.texts(selector)).length === 0) {
        assert(Date.now() < deadline, `${selector} didn't come within ${seconds} seconds`);
        await sleep(50);
      }
    },
  };

  const source = `localStorage.progress = ${JSON.stringify(JSON.stringify(saved))}`;
  test.after(() => send("Target.disposeBrowserContext", { browserContextId }));
  await call("Page.enable");
  await call("Page.addScriptToEvaluateOnNewDocument", { source });
  await call("Emulation.setEmulatedMedia", {
    features: [{ name: "prefers-reduced-motion", value: "reduce" }],
  });
  await call("Page.navigate", { url: await serve(test, download) });
  await tab.waitFor(".board", 30);
  return tab;
}
