// Serves a built site on the loopback address, and opens it in a Chromium that runs in real time.
import { spawn } from "node:child_process";
import { mkdtemp, readFile, rm } from "node:fs/promises";
import { createServer } from "node:http";
import { tmpdir } from "node:os";
import { extname, join } from "node:path";

const types = { ".html": "text/html", ".js": "text/javascript", ".svg": "image/svg+xml" };

async function serve(site) {
  const server = createServer(async (request, response) => {
    const { pathname } = new URL(request.url, "http://127.0.0.1");
    const file = join(site, pathname === "/" ? "index.html" : pathname);
    const body = await readFile(file).catch(() => null);
    response.writeHead(body ? 200 : 404, { "content-type": types[extname(file)] ?? "text/plain" });
    response.end(body);
  });
  await new Promise((resolve) => server.listen(0, "127.0.0.1", resolve));
  return server;
}

// Chromium's debugging protocol is JSON on two pipes, with a zero byte after each message.
function connect(browser) {
  const waiting = new Map();
  let unread = "";
  let lastId = 0;
  browser.stdio[4].on("data", (chunk) => {
    const messages = (unread + chunk).split("\0");
    unread = messages.pop();
    for (const reply of messages.map((text) => JSON.parse(text))) waiting.get(reply.id)?.(reply);
  });

  return async (method, params, sessionId) => {
    const id = ++lastId;
    browser.stdio[3].write(JSON.stringify({ id, method, params, sessionId }) + "\0");
    const reply = await new Promise((resolve) => waiting.set(id, resolve));
    if (reply.error) throw new Error(`${method}: ${reply.error.message}`);
    return reply.result;
  };
}

// Runs `setup` in the page before its own script, and then gives the page to `steps`.
export async function withPage(site, setup, steps) {
  const server = await serve(site);
  const profile = await mkdtemp(join(tmpdir(), "whirling-"));
  const browser = spawn(
    process.env.CHROME_PATH ?? "chromium",
    ["--headless", "--no-sandbox", "--remote-debugging-pipe", `--user-data-dir=${profile}`],
    { stdio: ["ignore", "ignore", "ignore", "pipe", "pipe"], timeout: 240_000 },
  );
  const closed = new Promise((resolve) => browser.on("close", resolve));
  const call = connect(browser);
  try {
    const { targetId } = await call("Target.createTarget", { url: "about:blank" });
    const { sessionId } = await call("Target.attachToTarget", { targetId, flatten: true });
    const send = (method, params) => call(method, params, sessionId);
    const options = { returnByValue: true, awaitPromise: true };
    const evaluate = async (expression) =>
      (await send("Runtime.evaluate", { expression, ...options })).result.value;

    await send("Page.enable");
    await send("Page.addScriptToEvaluateOnNewDocument", { source: `(${setup})()` });
    await send("Page.navigate", { url: `http://127.0.0.1:${server.address().port}/` });
    await steps({ send, evaluate });
  } finally {
    call("Browser.close");
    await closed;
    server.close();
    await rm(profile, { recursive: true, force: true, maxRetries: 10 });
  }
}
