// Opens the built site in Chromium, for what a page test can't set up or see.
import { spawn } from "node:child_process";
import { once } from "node:events";
import { mkdtemp, readFile, rm } from "node:fs/promises";
import { createServer } from "node:http";
import { tmpdir } from "node:os";
import { extname, join } from "node:path";

const contentTypes = { ".html": "text/html", ".js": "text/javascript", ".svg": "image/svg+xml" };

async function serve(request, response) {
  const path = request.url === "/" ? "index.html" : request.url;
  const body = await readFile(join(process.env.SITE, path)).catch(() => null);
  response.writeHead(body ? 200 : 404, { "content-type": contentTypes[extname(path)] ?? "" });
  response.end(body);
}

// Calls `work` with a blank tab, and closes everything afterward.
export async function withTab(work) {
  const server = createServer(serve).listen(0, "127.0.0.1");
  const profile = await mkdtemp(join(tmpdir(), "coffee-"));
  const flags = ["--headless", "--remote-debugging-pipe", `--user-data-dir=${profile}`];

  // Chromium keeps its sandbox, except where Stet's own tests have been told to do without.
  if (process.env.STET_NO_BROWSER_SANDBOX === "1") flags.push("--no-sandbox");
  const browser = spawn(process.env.CHROME_PATH ?? "chromium", flags, {
    stdio: ["ignore", "ignore", "ignore", "pipe", "pipe"],
    timeout: 300_000,
  });
  const closed = once(browser, "close");

  const waiting = new Map();
  let unread = "", sessionId;
  browser.stdio[4].setEncoding("utf8").on("data", text => {
    const messages = (unread + text).split("\0");
    unread = messages.pop();
    for (const reply of messages.map(message => JSON.parse(message))) waiting.get(reply.id)?.(reply);
  });

  async function send(method, params = {}) {
    const id = waiting.size + 1;
    const answer = new Promise(resolve => waiting.set(id, resolve));
    browser.stdio[3].write(JSON.stringify({ id, method, params, sessionId }) + "\0");
    const reply = await Promise.race([answer, closed.then(() => ({ error: "Chromium ended" }))]);
    const problem = reply.error ?? reply.result.exceptionDetails;
    if (problem) throw new Error(`${method}: ${JSON.stringify(problem)}`);
    return reply.result;
  }

  // Calls a function in the page. It can use its arguments, and nothing else from the script.
  async function run(code, ...values) {
    const expression = `(${code})(...${JSON.stringify(values)})`;
    const reply = await send("Runtime.evaluate", { expression, awaitPromise: true, returnByValue: true });
    return reply.result.value;
  }

  async function click(selector) {
    await run(async selector => {
      while (!document.querySelector(selector)) await new Promise(requestAnimationFrame);
      document.querySelector(selector).dispatchEvent(new PointerEvent("click", { bubbles: true }));
      await new Promise(requestAnimationFrame);
    }, selector);
  }

  async function visitAfresh() {
    const origin = `http://127.0.0.1:${server.address().port}`;
    await send("Storage.clearDataForOrigin", { origin, storageTypes: "local_storage" });
    await send("Page.navigate", { url: origin });
  }

  try {
    const { targetId } = await send("Target.createTarget", { url: "about:blank" });
    ({ sessionId } = await send("Target.attachToTarget", { targetId, flatten: true }));
    await work({ send, run, click, visitAfresh });
  } finally {
    browser.kill();
    server.close();
    await closed;
    await rm(profile, { recursive: true, force: true, maxRetries: 5 });
  }
}
