// Serves the built site and drives it in Chromium, for what a page test can't see: real pixels,
// sheets of paper and the service worker.
import { spawn } from "node:child_process";
import { once } from "node:events";
import { mkdtemp, readFile, rm } from "node:fs/promises";
import { createServer } from "node:http";
import { tmpdir } from "node:os";
import { extname, join } from "node:path";
import { setTimeout as sleep } from "node:timers/promises";

const types = { ".html": "text/html", ".js": "text/javascript", ".svg": "image/svg+xml" };

async function serve(request, response) {
  const { pathname } = new URL(request.url, "http://127.0.0.1");
  const file = pathname === "/" ? "index.html" : pathname;
  const body = await readFile(join(process.env.SITE, file)).catch(() => null);

  // The browser's own cache mustn't stand in for the service worker.
  const headers = { "content-type": types[extname(file)] ?? "text/plain", "cache-control": "no-cache" };
  response.writeHead(body ? 200 : 404, headers).end(body);
}

// Returns a function that sends one command of the DevTools protocol, and waits for its reply.
function connect(chromium) {
  const waiting = [];
  let unread = "";
  chromium.stdio[4].setEncoding("utf8").on("data", (text) => {
    const messages = (unread + text).split("\0");
    unread = messages.pop();
    for (const reply of messages.map((message) => JSON.parse(message))) waiting[reply.id]?.(reply);
  });

  return (method, params = {}, sessionId) =>
    new Promise((resolve, reject) => {
      const id = waiting.length;
      waiting.push(({ error, result }) =>
        error ? reject(new Error(`${method}: ${error.message}`)) : resolve(result));
      chromium.stdio[3].write(JSON.stringify({ id, method, params, sessionId }) + "\0");
    });
}

class Page {
  constructor(send, url, stopServer) {
    Object.assign(this, { send, url, stopServer });
  }

  // Runs a function inside the page.
  async run(code, ...values) {
    const expression = `(${code})(...${JSON.stringify(values)})`;
    const reply = await this.send("Runtime.evaluate", { expression, awaitPromise: true, returnByValue: true });
    if (reply.exceptionDetails) throw new Error(reply.exceptionDetails.exception.description);
    return reply.result.value;
  }

  // An error counts as "not yet", since the page may be between one document and the next.
  async until(what, code, ...values) {
    for (const deadline = Date.now() + 30_000; Date.now() < deadline; await sleep(20)) {
      if (await this.run(code, ...values).catch(() => false)) return;
    }

    throw new Error(`Gave up waiting for ${what}. The page says:\n${await this.run(() => document.body.innerText)}`);
  }

  sees(text) {
    return this.until(`"${text}"`, (text) => document.body.innerText.replace(/\s+/g, " ").includes(text), text);
  }

  async open() {
    await this.send("Page.navigate", { url: "about:blank" });
    await this.send("Page.navigate", { url: this.url });
    await this.sees("New yard");
  }

  press(label) {
    return this.until(`the button "${label}"`, (label) => {
      const button = [...document.querySelectorAll("button, [role=tab] .title")]
        .find((element) => [element.textContent.trim(), element.ariaLabel].includes(label));
      button?.click();
      return Boolean(button);
    }, label);
  }

  async putOnOrder(tank) {
    for (const label of ["Tanks", `Change tank ${tank}`, "On order", "Close"]) await this.press(label);
    await this.sees(`Marked tank ${tank} as on order.`);
  }

  // Enters pieces by keyboard, each as [number, size].
  async enter(kind, color, pieces) {
    await this.press(`${kind}s`);
    await this.sees(`${kind} number`);
    await this.press(color);
    for (const [number, size] of pieces) {
      for (const [field, text] of [`${number}`, size].entries()) {
        await this.run((field) => document.querySelectorAll(".fields input")[field].focus(), field);
        await this.send("Input.insertText", { text });
        for (const type of ["keyDown", "keyUp"]) await this.send("Input.dispatchKeyEvent", { type, key: "Enter" });
      }

      await this.sees(`${kind.toLowerCase()} ${number}, ${size} mm.`);
    }
  }
}

// Opens the site in a new browser, and closes everything once `steps` is over, or in five minutes.
export async function withPage(steps) {
  const server = createServer(serve).listen(0, "127.0.0.1");
  await once(server, "listening");
  const url = `http://127.0.0.1:${server.address().port}/`;
  const stopServer = () => server.close().closeAllConnections();

  const profile = await mkdtemp(join(tmpdir(), "yard-"));
  const flags = ["--headless", "--remote-debugging-pipe", "--disable-background-networking", `--user-data-dir=${profile}`];

  // Chromium's own sandbox doesn't work for root.
  if (process.getuid() === 0) flags.push("--no-sandbox");
  const chromium = spawn(process.env.CHROME_PATH ?? "chromium", flags, {
    stdio: ["ignore", "ignore", "ignore", "pipe", "pipe"],
    timeout: 300_000,
  });

  const exited = once(chromium, "exit");
  const send = connect(chromium);
  async function drive() {
    const { targetId } = await send("Target.createTarget", { url: "about:blank" });
    const { sessionId } = await send("Target.attachToTarget", { targetId, flatten: true });
    const page = new Page((method, params) => send(method, params, sessionId), url, stopServer);
    await page.open();
    await steps(page);
  }

  try {
    await Promise.race([drive(), exited.then(() => Promise.reject(new Error("Chromium has exited.")))]);
  } finally {
    stopServer();
    chromium.kill();
    await exited;
    await rm(profile, { recursive: true, force: true, maxRetries: 10 });
  }
}
