// Opens the built site in Chromium. Page tests have a simulated clock, and can't read a style or
// make a double tap, so what needs one of those is checked by the scripts that use this.
import { spawn } from "node:child_process";
import { once } from "node:events";
import { mkdtemp, readFile, rm } from "node:fs/promises";
import { createServer } from "node:http";
import { tmpdir } from "node:os";
import { extname, join } from "node:path";
import { savedGame } from "./games.mjs";

const types = { ".html": "text/html", ".js": "text/javascript", ".css": "text/css" };

async function serve(request, response) {
  const name = request.url === "/" ? "/index.html" : request.url;
  const body = await readFile(join(process.env.SITE, name)).catch(() => null);
  response.writeHead(body ? 200 : 404, { "content-type": types[extname(name)] ?? "" }).end(body);
}

// Gives a function that sends a DevTools command, and returns its result.
function connect(chromium) {
  const waiting = new Map();
  let unread = "", lastId = 0;
  chromium.stdio[4].setEncoding("utf8").on("data", (text) => {
    const messages = (unread + text).split("\0");
    unread = messages.pop();
    for (const message of messages.map((json) => JSON.parse(json))) {
      waiting.get(message.id)?.(message);
    }
  });

  return async (method, params, sessionId) => {
    const id = ++lastId;
    chromium.stdio[3].write(JSON.stringify({ id, method, params, sessionId }) + "\0");
    const { result, error } = await new Promise((resolve) => waiting.set(id, resolve));
    if (error) throw new Error(`${method}: ${error.message}`);
    return result;
  };
}

function pageOf(send, address) {
  // Calls a function in the page.
  async function run(action, ...values) {
    const expression = `(${action})(...${JSON.stringify(values)})`;
    const options = { expression, returnByValue: true, awaitPromise: true };
    const reply = await send("Runtime.evaluate", options);
    if (reply.exceptionDetails) throw new Error(reply.result.description);
    return reply.result.value;
  }

  async function until(condition, ...values) {
    while (!(await run(condition, ...values))) await new Promise((wake) => setTimeout(wake, 20));
  }

  // Loads the page afresh, after throws such as "7/3 9/3".
  async function open(mode, thrown = "") {
    const saved = JSON.stringify(savedGame(mode, thrown));
    const source = `localStorage.setItem("game", ${saved})`;
    const script = await send("Page.addScriptToEvaluateOnNewDocument", { source });
    await send("Page.navigate", { url: address });
    await until(() => document.querySelector("canvas") !== null);
    await send("Page.removeScriptToEvaluateOnNewDocument", script);
  }

  async function resize(width, height, { touch }) {
    const screen = { width, height, deviceScaleFactor: 1, mobile: touch };
    await send("Emulation.setTouchEmulationEnabled", { enabled: touch });
    await send("Emulation.setDeviceMetricsOverride", screen);
  }

  // Presses the first button whose label starts with these words, once it's there and enabled.
  function press(label) {
    return until((words) => {
      const isNamed = (button) => (button.ariaLabel ?? button.textContent).trim().startsWith(words);
      const button = [...document.querySelectorAll("button:enabled")].find(isNamed);
      button?.click();
      return button !== undefined;
    }, label);
  }

  return { send, run, until, open, resize, press };
}

export async function withPage(check) {
  const server = createServer(serve).listen(0, "127.0.0.1");
  const profile = await mkdtemp(join(tmpdir(), "ripples-"));
  const flags = ["--headless", "--remote-debugging-pipe", `--user-data-dir=${profile}`];

  // Chromium won't start as root with its sandbox on.
  if (process.getuid?.() === 0) flags.push("--no-sandbox");
  const chromium = spawn(process.env.CHROME_PATH ?? process.env.CHROME ?? "chromium", flags, {
    stdio: ["ignore", "ignore", "ignore", "pipe", "pipe"],
    timeout: 240_000,
  });
  const ended = once(chromium, "exit");

  async function drive() {
    const send = connect(chromium);
    const { targetId } = await send("Target.createTarget", { url: "about:blank" });
    const { sessionId } = await send("Target.attachToTarget", { targetId, flatten: true });
    await send("Page.enable", {}, sessionId);
    const address = `http://127.0.0.1:${server.address().port}/`;
    await check(pageOf((method, params) => send(method, params, sessionId), address));
  }

  try {
    await Promise.race([drive(), ended.then(() => Promise.reject(new Error("Chromium stopped")))]);
  } finally {
    chromium.kill();
    server.close();
    await ended;
    await rm(profile, { recursive: true, force: true, maxRetries: 10 });
  }
}
