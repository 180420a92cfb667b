// Serves the built site on the loopback address, and opens it in Chromium.
import { spawn } from "node:child_process";
import { once } from "node:events";
import { mkdtemp, readFile, rm } from "node:fs/promises";
import { createServer } from "node:http";
import { tmpdir } from "node:os";
import { extname, join } from "node:path";

const timeLimitMs = 120_000;
const types = { ".html": "text/html", ".css": "text/css", ".js": "text/javascript" };

async function serve(site) {
  const server = createServer(async (request, response) => {
    const path = request.url === "/" ? "/index.html" : request.url;
    const body = await readFile(join(site, join("/", path))).catch(() => null);
    response.writeHead(body ? 200 : 404, { "content-type": types[extname(path)] ?? "text/plain" });
    response.end(body);
  });
  await once(server.listen(0, "127.0.0.1"), "listening");
  return server.unref();
}

// Returns a function that sends one DevTools command. Each message is JSON, ended by a zero byte.
function connect(browser) {
  const waiting = new Map();
  let unread = "";
  let lastId = 0;
  browser.stdio[4].setEncoding("utf8").on("data", (text) => {
    const messages = (unread + text).split("\0");
    unread = messages.pop();
    for (const message of messages) {
      const reply = JSON.parse(message);
      waiting.get(reply.id)?.(reply);
    }
  });
  const ended = once(browser, "exit").then(() => ({ error: { message: "Chromium has ended" } }));

  return async (method, params = {}, sessionId) => {
    const id = ++lastId;
    browser.stdio[3].write(JSON.stringify({ id, method, params, sessionId }) + "\0");
    const reply = await Promise.race([new Promise((resolve) => waiting.set(id, resolve)), ended]);
    if (reply.error) throw new Error(`${method}: ${reply.error.message}`);
    return reply.result;
  };
}

// This runs in the page. It waits for a button that has this label, or this name on its key.
async function click(label) {
  const namesOf = (button) =>
    [button.ariaLabel, button.textContent.trim(), button.querySelector("strong")?.textContent];
  for (let tries = 0; tries < 2000; tries++) {
    await new Promise((resolve) => setTimeout(resolve, 10));
    const found = [...document.querySelectorAll("button")].find((it) => namesOf(it).includes(label));
    if (found && !found.disabled) return found.click();
  }
  throw new Error(`There's no button "${label}" to press.`);
}

export async function withPage(site, use) {
  const server = await serve(site);
  const profile = await mkdtemp(join(tmpdir(), "till-"));
  const flags = ["--headless", "--remote-debugging-pipe", "--disable-background-networking"];
  if (process.getuid?.() === 0) flags.push("--no-sandbox"); // Its sandbox doesn't run as root.
  const browser = spawn(process.env.CHROME_PATH || "chromium", [...flags, `--user-data-dir=${profile}`], {
    stdio: ["ignore", "ignore", "ignore", "pipe", "pipe"],
    timeout: timeLimitMs,
  });
  const ended = once(browser, "exit");

  try {
    const command = connect(browser);
    const { targetId } = await command("Target.createTarget", { url: "about:blank" });
    const { sessionId } = await command("Target.attachToTarget", { targetId, flatten: true });
    const send = (method, params) => command(method, params, sessionId);
    const run = async (code, argument) => {
      const { result, exceptionDetails } = await send("Runtime.evaluate", {
        expression: `(${code})(${JSON.stringify(argument)})`,
        awaitPromise: true,
        returnByValue: true,
      });
      if (exceptionDetails) throw new Error(exceptionDetails.exception.description);
      return result.value;
    };
    const press = async (...labels) => {
      for (const label of labels) await run(click, label);
    };
    await send("Page.navigate", { url: `http://127.0.0.1:${server.address().port}/` });
    await use({ send, run, press });
  } finally {
    browser.kill();
    await ended;
    await rm(profile, { recursive: true, force: true, maxRetries: 10 });
  }
}
