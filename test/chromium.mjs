// Drives the built site in Chromium, for what a page test can't do: tabs that really run at the same
// time, forced colors, and reading a whole picture. The scripts beside this file import it.
import { spawn } from "node:child_process";
import { mkdtempSync, readFileSync, rmSync } from "node:fs";
import { createServer } from "node:http";
import { tmpdir } from "node:os";
import { extname, join } from "node:path";
import { setTimeout as sleep } from "node:timers/promises";

const types = { ".html": "text/html", ".js": "text/javascript", ".svg": "image/svg+xml" };

const server = createServer((request, response) => {
  const path = new URL(request.url, "http://site").pathname.replace(/\/$/, "/index.html");
  try {
    const body = readFileSync(join(process.env.SITE, path));
    response.writeHead(200, { "content-type": types[extname(path)] ?? "text/plain" }).end(body);
  } catch {
    response.writeHead(404).end();
  }
});
await new Promise((resolve) => server.listen(0, "127.0.0.1", resolve));
const origin = `http://127.0.0.1:${server.address().port}`;

// It only ever loads this site, and its sandbox can't start as root.
const profile = mkdtempSync(join(tmpdir(), "stone-face-"));
const chromium = spawn(
  process.env.CHROME_PATH ?? "chromium",
  ["--headless", "--no-sandbox", "--remote-debugging-pipe", `--user-data-dir=${profile}`],
  { stdio: ["ignore", "ignore", "ignore", "pipe", "pipe"] },
);

const replies = new Map();
let unread = "";
chromium.stdio[4].setEncoding("utf8").on("data", (chunk) => {
  const messages = (unread + chunk).split("\0");
  unread = messages.pop();
  for (const message of messages.map((text) => JSON.parse(text))) replies.get(message.id)?.(message);
});

function send(method, params = {}, sessionId = undefined) {
  const id = replies.size + 1;
  chromium.stdio[3].write(JSON.stringify({ id, method, params, sessionId }) + "\0");
  return new Promise((resolve, reject) => {
    replies.set(id, ({ error, result }) => (error ? reject(Error(error.message)) : resolve(result)));
  });
}

class Tab {
  constructor(session) {
    this.send = (method, params) => send(method, params, session);
  }

  // Calls a function in the page, and gives its result.
  async run(code, ...values) {
    const expression = `(${code})(...${JSON.stringify(values)})`;
    const { result, exceptionDetails } = await this.send("Runtime.evaluate", {
      expression,
      awaitPromise: true,
      returnByValue: true,
    });
    if (exceptionDetails) throw Error(exceptionDetails.exception.description);
    return result.value;
  }

  // A page that's being replaced can't answer, so a failure only counts once time is up.
  async until(condition, ...values) {
    for (let tries = 0; tries < 1200; tries++) {
      if (await this.run(condition, ...values).catch(() => false)) return;
      await sleep(50);
    }
    throw Error(`This never came true: ${condition} ${values}`);
  }

  // A link has been dealt with once it's gone from the address.
  loaded() {
    return this.until(() => document.querySelector("#face") && !location.search);
  }

  async reload() {
    await this.run(() => void (window.isStale = true));
    await this.send("Page.reload");
    await this.until(() => !window.isStale && document.querySelector("#face"));
  }

  text(selector) {
    return this.run((selector) => document.querySelector(selector)?.innerText, selector);
  }

  async click(name) {
    await this.until((name) => {
      const button = [...document.querySelectorAll("button:enabled")].find((it) =>
        (it.ariaLabel ?? it.innerText).trim().startsWith(name),
      );
      button?.click();
      return Boolean(button);
    }, name);
  }

  async press(...keys) {
    for (const key of keys) {
      for (const type of ["keyDown", "keyUp"]) await this.send("Input.dispatchKeyEvent", { type, key });
    }
  }
}

// A browser with nothing saved. Its tabs share their storage.
export async function newBrowser() {
  const { browserContextId } = await send("Target.createBrowserContext");
  return {
    async open(address, { background = false } = {}) {
      const url = origin + address;
      const { targetId } = await send("Target.createTarget", { url, browserContextId, background });
      const { sessionId } = await send("Target.attachToTarget", { targetId, flatten: true });
      const tab = new Tab(sessionId);
      await tab.loaded();
      return tab;
    },
    close: () => send("Target.disposeBrowserContext", { browserContextId }),
  };
}

// Runs a script's checks, and leaves nothing running, even if they hang.
export async function check(steps) {
  const timeUp = sleep(480_000).then(() => Promise.reject(Error("This took too long.")));
  const failure = await Promise.race([steps(), timeUp]).then(() => null, (error) => error);
  if (failure) console.error(failure);
  const ended = new Promise((resolve) => chromium.on("exit", resolve));
  send("Browser.close").catch(() => {});
  await Promise.race([ended, sleep(10_000).then(() => chromium.kill("SIGKILL"))]);
  rmSync(profile, { recursive: true, force: true, maxRetries: 10 });
  process.exit(failure ? 1 : 0);
}
