// Opens the built site in Chromium, in real time, with probe.js watching from inside the page.
import { spawn, spawnSync } from "node:child_process";
import { once } from "node:events";
import { mkdtemp, readFile, rm } from "node:fs/promises";
import { createServer } from "node:http";
import { tmpdir } from "node:os";
import { extname, join } from "node:path";
import { setTimeout as sleep } from "node:timers/promises";

const contentTypes = { ".html": "text/html", ".js": "text/javascript", ".svg": "image/svg+xml" };
const patienceMs = 60_000;

async function serveSite() {
  const routes = {
    "/": join(process.env.SITE, "index.html"),
    "/recorder.js": join(import.meta.dirname, "recorder.js"),
  };
  const server = createServer(async (request, response) => {
    const { pathname } = new URL(request.url, "http://127.0.0.1");
    const file = routes[pathname] ?? join(process.env.SITE, pathname);
    const body = await readFile(file).catch(() => null);
    response.setHeader("content-type", contentTypes[extname(file)] ?? "text/plain");
    response.writeHead(body ? 200 : 404).end(body);
  });
  await once(server.listen(0, "127.0.0.1"), "listening");
  return server;
}

function startChromium(profile) {
  const { CHROME, CHROME_PATH } = process.env;
  const program = [CHROME, CHROME_PATH, "chromium", "chromium-browser", "google-chrome"]
    .find(name => name && spawnSync(name, ["--version"]).status === 0);
  if (!program) throw new Error("Chromium wasn't found. Put it on PATH, or set CHROME_PATH.");

  const flags = ["--headless", "--remote-debugging-pipe", "--disable-background-networking"];
  flags.push("--mute-audio", "--window-size=1280,900", `--user-data-dir=${profile}`);
  if (process.env.STET_NO_BROWSER_SANDBOX === "1") flags.push("--no-sandbox");
  return spawn(program, flags, { stdio: ["ignore", "ignore", "ignore", "pipe", "pipe"] });
}

// Returns a function that sends a command of the DevTools protocol, and gives its result.
function connectTo(chromium) {
  const waiting = new Map();
  let lastId = 0, unread = "";
  chromium.stdio[4].setEncoding("utf8").on("data", chunk => {
    const messages = (unread + chunk).split("\0");
    unread = messages.pop();
    for (const reply of messages.map(text => JSON.parse(text))) waiting.get(reply.id)?.(reply);
  });

  return (method, params = {}, sessionId) => new Promise((resolve, reject) => {
    const id = ++lastId;
    waiting.set(id, ({ result, error }) => error ? reject(new Error(error.message)) : resolve(result));
    setTimeout(() => reject(new Error(`Chromium didn't answer ${method}`)), patienceMs).unref();
    chromium.stdio[3].write(JSON.stringify({ id, method, params, sessionId }) + "\0");
  });
}

class Tab {
  constructor(send) {
    this.send = send;
  }

  // Calls a function in the page, as though the player had just pressed something.
  async run(code, ...values) {
    const { result, exceptionDetails } = await this.send("Runtime.evaluate", {
      expression: `(${code})(...${JSON.stringify(values)})`,
      awaitPromise: true,
      returnByValue: true,
      userGesture: true,
    });
    if (exceptionDetails) throw new Error(exceptionDetails.exception.description);
    return result.value;
  }

  // Waits for a function in the page to give something, so that a slow machine only takes longer.
  async until(code, ...values) {
    for (const deadline = Date.now() + patienceMs; Date.now() < deadline; await sleep(50)) {
      const value = await this.run(code, ...values);
      if (value) return value;
    }
    throw new Error(`This never came true: ${code}`);
  }

  press(label) {
    return this.run(label => probe.press(label), label);
  }

  async hide() {
    const { windowId } = await this.send("Browser.getWindowForTarget");
    await this.send("Browser.setWindowBounds", { windowId, bounds: { windowState: "minimized" } });
    await this.until(() => document.hidden);
  }
}

// A dusk with males of these sizes, once they've settled. The browser closes when the test ends.
export async function openPond(test, sizes) {
  const profile = await mkdtemp(join(tmpdir(), "pond-"));
  const chromium = startChromium(profile), send = connectTo(chromium);
  const exited = once(chromium, "exit");
  const server = await serveSite();
  test.after(async () => {
    chromium.kill();
    await exited;
    server.close();
    await rm(profile, { recursive: true, force: true, maxRetries: 10 });
  });

  const { targetId } = await send("Target.createTarget", { url: "about:blank" });
  const { sessionId } = await send("Target.attachToTarget", { targetId, flatten: true });
  const tab = new Tab((method, params) => send(method, params, sessionId));
  const frogs = sizes.map((size, id) => ({ id, name: `${size} mm`, traits: {}, size, emerged_on: 30 }));
  const save = JSON.stringify({ opening: { spring: frogs } });
  const probe = await readFile(join(import.meta.dirname, "probe.js"), "utf8");
  await tab.send("Page.enable");
  await tab.send("Page.addScriptToEvaluateOnNewDocument", {
    source: `localStorage.pond = ${JSON.stringify(save)};\n${probe}`,
  });
  await tab.send("Page.navigate", { url: `http://127.0.0.1:${server.address().port}/` });
  await tab.until(
    count => document.querySelectorAll(".singer:not(.hopping)").length === count,
    sizes.length,
  );
  return tab;
}
