// Opens the built site in a headless Chromium, and drives it by the DevTools protocol.
import { spawn } from "node:child_process";
import { once } from "node:events";
import { mkdtemp, readFile, rm } from "node:fs/promises";
import { createServer } from "node:http";
import { tmpdir } from "node:os";
import { extname, join } from "node:path";
import { after } from "node:test";
import { setTimeout as sleep } from "node:timers/promises";

const contentTypes = { ".html": "text/html", ".js": "text/javascript", ".css": "text/css" };

async function serve(folder) {
  const server = createServer(async (request, response) => {
    const { pathname } = new URL(request.url, "http://127.0.0.1");
    const file = join(folder, pathname === "/" ? "index.html" : pathname);
    const body = await readFile(file).catch(() => null);
    const type = contentTypes[extname(file)] ?? "application/octet-stream";
    response.writeHead(body ? 200 : 404, { "content-type": type }).end(body);
  });
  await once(server.listen(0, "127.0.0.1"), "listening");
  return server;
}

// Returns a function that sends one command, and waits for its result.
function connect(chromium) {
  const [commands, replies] = chromium.stdio.slice(3);
  const waiting = [];
  let unread = "";
  replies.setEncoding("utf8").on("data", (chunk) => {
    unread += chunk;
    if (!chunk.includes("\0")) return;
    const messages = unread.split("\0");
    unread = messages.pop();
    for (const reply of messages.map((text) => JSON.parse(text))) waiting[reply.id]?.(reply);
  });
  return async (method, params, sessionId) => {
    commands.write(JSON.stringify({ id: waiting.length, method, params, sessionId }) + "\0");
    const reply = await new Promise((resolve) => waiting.push(resolve));
    if (reply.error) throw new Error(`${method}: ${reply.error.message}`);
    return reply.result;
  };
}

// Starts a browser that lasts until the script's tests end, and returns the way to open a tab in it.
export async function startBrowser({ timeLimitMinutes }) {
  // If anything hangs, this ends the script, and Chromium quits when its pipe closes.
  setTimeout(() => process.exit(1), timeLimitMinutes * 60_000).unref();
  const server = await serve(process.env.SITE);
  const profile = await mkdtemp(join(tmpdir(), "whistled-"));

  // It loads only our own page, and its sandbox can't start in most containers.
  const chromium = spawn(
    process.env.CHROME_PATH ?? "chromium",
    ["--headless", "--no-sandbox", "--remote-debugging-pipe", `--user-data-dir=${profile}`],
    { stdio: ["ignore", "ignore", "ignore", "pipe", "pipe"] },
  );
  const send = connect(chromium);

  // The page finds `save` in its storage, or nothing if that's null. `prepare` runs in the page,
  // with `args`, before any of the page's own code.
  async function openTab(save, prepare = () => {}, ...args) {
    const { targetId } = await send("Target.createTarget", { url: "about:blank" });
    const { sessionId } = await send("Target.attachToTarget", { targetId, flatten: true });
    const tab = new Tab((method, params) => send(method, params, sessionId));
    await tab.send("Page.enable");
    for (const source of [callOf(store, [save]), callOf(prepare, args)]) {
      await tab.send("Page.addScriptToEvaluateOnNewDocument", { source });
    }
    await tab.send("Page.navigate", { url: `http://127.0.0.1:${server.address().port}/` });
    await tab.until(() => document.querySelector(".tune-card") !== null);
    return tab;
  }

  after(async () => {
    send("Browser.close");
    await once(chromium, "exit");
    server.close();
    await rm(profile, { recursive: true, maxRetries: 10 });
  });

  return { openTab };
}

// Runs in the page.
function store(save) {
  localStorage.clear();
  if (save !== null) localStorage.setItem("whistled-across-town", JSON.stringify(save));
}

// Runs in the page.
async function pressButton(label) {
  const isIt = (it) => (it.ariaLabel ?? it.textContent) === label;
  const button = [...document.querySelectorAll("button")].find(isIt);
  const start = performance.now();
  button.click();
  for (let frames = 0; frames < 2; frames++) await new Promise(requestAnimationFrame);
  return performance.now() - start;
}

const callOf = (code, args) => `(${code})(...${JSON.stringify(args)})`;

class Tab {
  constructor(send) {
    this.send = send;
  }

  // Calls a function in the page, with the leave to make sound that a click would give it.
  async run(code, ...args) {
    const { result, exceptionDetails } = await this.send("Runtime.evaluate", {
      expression: callOf(code, args),
      awaitPromise: true,
      returnByValue: true,
      userGesture: true,
    });
    if (exceptionDetails) throw new Error(result.description);
    return result.value;
  }

  // Returns the milliseconds until the press has been drawn.
  press(label) {
    return this.run(pressButton, label);
  }

  async until(condition, ...args) {
    const deadline = Date.now() + 30_000;
    while (!(await this.run(condition, ...args))) {
      if (Date.now() > deadline) throw new Error(`This never came true: ${condition}`);
      await sleep(20);
    }
  }
}
