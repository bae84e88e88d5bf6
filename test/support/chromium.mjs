// Drives the built site in a real Chromium, for what a page test can't set up or time.
import { spawn } from "node:child_process";
import { mkdtempSync, readFileSync, rmSync } from "node:fs";
import { createServer } from "node:http";
import { tmpdir } from "node:os";
import { extname, join } from "node:path";
import { setTimeout as sleep } from "node:timers/promises";

const types = { ".html": "text/html", ".js": "text/javascript", ".svg": "image/svg+xml" };

function serve(request, response) {
  const path = new URL(request.url, "http://site").pathname.replace(/\/$/, "/index.html");
  try {
    const body = readFileSync(join(process.env.SITE, path));
    response.writeHead(200, { "content-type": types[extname(path)] ?? "text/plain" }).end(body);
  } catch {
    response.writeHead(404).end();
  }
}

// Returns a function that sends one DevTools command, and waits for its reply.
function connect(chromium) {
  const waiting = new Map();
  let count = 0, unread = "";
  chromium.stdio[4].setEncoding("utf8").on("data", (text) => {
    const messages = (unread + text).split("\0");
    unread = messages.pop();
    for (const reply of messages.map((it) => JSON.parse(it))) waiting.get(reply.id)?.(reply);
  });

  return (method, params, sessionId) => new Promise((resolve, reject) => {
    waiting.set(++count, ({ result, error }) => error ? reject(Error(error.message)) : resolve(result));
    chromium.stdio[3].write(JSON.stringify({ id: count, method, params, sessionId }) + "\0");
  });
}

class Tab {
  constructor(send, origin) { Object.assign(this, { send, origin }); }

  // Calls the function in the page.
  async run(code, ...args) {
    const expression = `(${code})(...${JSON.stringify(args)})`;
    const reply = await this.send("Runtime.evaluate", { expression, returnByValue: true, awaitPromise: true });
    if (reply.exceptionDetails) throw Error(reply.exceptionDetails.exception.description);
    return reply.result.value;
  }

  // `prepare` runs in the page before any of the site's code does, on this visit alone.
  async visit(address, prepare = () => {}, awaited = ".count") {
    const script = await this.send("Page.addScriptToEvaluateOnNewDocument", { source: `(${prepare})()` });
    await this.run(() => document.body.replaceChildren());
    await this.send("Page.navigate", { url: this.origin + address });
    await this.expect(awaited, /./);
    await this.send("Page.removeScriptToEvaluateOnNewDocument", script);
  }

  text(selector) {
    return this.run((it) => [...document.querySelectorAll(it)].map((e) => e.textContent).join(" | "), selector);
  }

  // Waits until the text is this one, or matches this pattern.
  async expect(selector, wanted, seconds = 60) {
    const deadline = Date.now() + seconds * 1000;
    for (;;) {
      const text = await this.text(selector);
      if (Date.now() > deadline) throw Error(`${selector} has "${text}" after ${seconds} s. Wanted: ${wanted}`);
      if (wanted.test?.(text) ?? text === wanted) return;
      await sleep(20);
    }
  }

  click(label) {
    return this.run((it) => {
      [...document.querySelectorAll("button")].findLast((e) => (e.ariaLabel ?? e.textContent.trim()) === it).click();
    }, label);
  }

  // Mutters each pair of letters, as in "BH DT".
  async say(pairs) {
    for (const pair of pairs.split(" ")) {
      for (const label of [...pair, "Mutter"]) await this.click(label);
    }
  }

  async pin(worry, word) {
    await this.click(`What ${worry} could become`);
    await this.click(word);
  }

  async let_in(worries) {
    await this.click("Nights");
    await this.run(() => document.querySelector("input").focus());
    await this.send("Input.insertText", { text: worries });
    await this.click("Let them in");
  }

  // The page saves a win a moment after it shows.
  async expect_records(count) {
    for (let tries = 0; tries < 500; tries++) {
      if (await this.run(count_records) === count) return;
      await sleep(20);
    }

    throw Error(`The browser doesn't have ${count} records.`);
  }
}

async function count_records() {
  const result = (request) => new Promise((resolve) => request.onsuccess = () => resolve(request.result));
  let count = 0;
  for (const { name } of await indexedDB.databases()) {
    const database = await result(indexedDB.open(name));
    for (const store of database.objectStoreNames) {
      const keys = await result(database.transaction(store).objectStore(store).getAllKeys());
      count += keys.filter((key) => `${key}`.startsWith("worries-at-the-bedside.wins/")).length;
    }

    database.close();
  }

  return count;
}

// Gives each test two tabs of a fresh browser.
export async function run_tests(tests) {
  const server = createServer(serve);
  await new Promise((resolve) => server.listen(0, "127.0.0.1", resolve));
  const profile = mkdtempSync(join(tmpdir(), "bedside-"));
  const flags = ["--headless", "--remote-debugging-pipe", "--force-prefers-reduced-motion", `--user-data-dir=${profile}`];

  // Root can't have Chromium's sandbox.
  if (process.getuid() === 0) flags.push("--no-sandbox");
  const chromium = spawn(process.env.CHROME_PATH ?? "chromium", flags, { stdio: ["ignore", "ignore", "ignore", "pipe", "pipe"] });
  const exit = new Promise((resolve) => chromium.on("exit", resolve));
  const send = connect(chromium);

  async function open_tab(context) {
    const target = await send("Target.createTarget", { url: "about:blank", newWindow: true, ...context });
    const { sessionId } = await send("Target.attachToTarget", { ...target, flatten: true });
    await send("Page.enable", {}, sessionId);
    return new Tab((method, params) => send(method, params, sessionId), `http://127.0.0.1:${server.address().port}`);
  }

  for (const [title, test] of Object.entries(tests)) {
    const context = await send("Target.createBrowserContext");
    try {
      await test(await open_tab(context), await open_tab(context));
    } catch (error) {
      console.error(`failed: ${title}\n  ${error.message}`);
      process.exitCode = 1;
    }

    await send("Target.disposeBrowserContext", context);
  }

  await send("Browser.close");
  await exit;
  server.close();
  rmSync(profile, { recursive: true, force: true, maxRetries: 10 });
}
