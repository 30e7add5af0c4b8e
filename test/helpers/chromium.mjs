// Drives the built site in Chromium, for what a page test can't do: paper, and a clock that jumps.
import { spawn, spawnSync } from "node:child_process";
import { once } from "node:events";
import { mkdtempSync, rmSync } from "node:fs";
import { readFile } from "node:fs/promises";
import { createServer } from "node:http";
import { tmpdir } from "node:os";
import { extname, join } from "node:path";
import { setTimeout as sleep } from "node:timers/promises";

const types = { ".html": "text/html", ".js": "text/javascript", ".svg": "image/svg+xml" };

// Opens the page with its clock stopped at `time`, in UTC, and closes it all once `use` has ended.
export async function withPage(time, use) {
  const server = await serve(process.env.SITE);
  const browser = startBrowser();
  try {
    await browser.send("Browser.setDownloadBehavior", { behavior: "deny" });
    const { targetId } = await browser.send("Target.createTarget", { url: "about:blank" });
    const { sessionId } = await browser.send("Target.attachToTarget", { targetId, flatten: true });
    const page = new Page((method, params) => browser.send(method, params, sessionId));
    await page.send("Page.enable");
    await page.send("Emulation.setTimezoneOverride", { timezoneId: "UTC" });
    await page.send("Page.addScriptToEvaluateOnNewDocument", {
      source: `Date.now = () => ${Date.parse(time)}`,
    });
    await page.send("Page.navigate", { url: `http://127.0.0.1:${server.address().port}/` });
    await use(page);
  } finally {
    server.close();
    await browser.close();
  }
}

class Page {
  constructor(send) {
    this.send = send;
  }

  // Calls a function in the page.
  async run(code, ...args) {
    const { result, exceptionDetails } = await this.send("Runtime.evaluate", {
      expression: `(${code})(...${JSON.stringify(args)})`,
      awaitPromise: true,
      returnByValue: true,
    });
    if (exceptionDetails) throw new Error(result.description);
    return result.value;
  }

  // Calls it until it gives something, which may not be until the page has loaded.
  async until(code, ...args) {
    let problem;
    for (let tries = 0; tries < 1200; tries++) {
      const found = await this.run(code, ...args).catch(error => void (problem = error));
      if (found) return found;
      await sleep(50);
    }
    throw new Error(`Waited a minute for ${code}, with ${args}`, { cause: problem });
  }

  click(label) {
    return this.until(label => {
      const buttons = [...document.querySelectorAll("button")];
      const button = buttons.find(it => (it.ariaLabel ?? it.textContent.trim()) === label);
      button?.click();
      return Boolean(button);
    }, label);
  }

  // No timer runs, as when a laptop has been asleep.
  setClock(time) {
    return this.run(ms => void (Date.now = () => ms), Date.parse(time));
  }

  // The roster that a backup would hold. Nothing is written to disk.
  async backup() {
    await this.click("Backups");
    await this.run(() => {
      const create = URL.createObjectURL;
      URL.createObjectURL = file => create((window.offeredFile = file));
    });
    await this.click("Download a backup");
    const text = await this.until(() => window.offeredFile?.text());
    await this.click("Close");
    return JSON.parse(text);
  }

  async openBackup(roster) {
    await this.click("Backups");
    await this.until(text => {
      const input = document.querySelector("input[type=file]");
      const chosen = new DataTransfer();
      chosen.items.add(new File([text], "backup.json"));
      input.files = chosen.files;
      return input.dispatchEvent(new Event("change", { bubbles: true }));
    }, JSON.stringify(roster));
    await this.click("Replace");
    await this.until(() => !document.querySelector("dialog"));
  }
}

async function serve(site) {
  const server = createServer(async (request, response) => {
    const file = join(site, request.url === "/" ? "index.html" : request.url);
    const body = await readFile(file).catch(() => undefined);
    response.writeHead(body ? 200 : 404, { "content-type": types[extname(file)] ?? "text/plain" });
    response.end(body);
  });
  await once(server.listen(0, "127.0.0.1"), "listening");
  return server;
}

function findBrowser() {
  const { CHROME, CHROME_PATH } = process.env;
  const names = [CHROME, CHROME_PATH, "chromium", "chromium-browser", "google-chrome"];
  const found = names.find(name => name && !spawnSync(name, ["--version"]).error);
  if (!found) throw new Error("Chromium isn't on PATH, and CHROME_PATH doesn't name it.");
  return found;
}

function startBrowser() {
  const profile = mkdtempSync(join(tmpdir(), "roster-"));
  const flags = ["--headless", "--remote-debugging-pipe", `--user-data-dir=${profile}`];

  // Chromium won't start as root with its sandbox on.
  if (process.getuid?.() === 0) flags.push("--no-sandbox");
  const browser = spawn(findBrowser(), flags, {
    stdio: ["ignore", "ignore", "ignore", "pipe", "pipe"],
  });
  const exited = once(browser, "exit");
  const waiting = new Map();
  let unread = "";
  browser.stdio[4].setEncoding("utf8").on("data", text => {
    const messages = (unread + text).split("\0");
    unread = messages.pop();
    for (const message of messages.map(it => JSON.parse(it))) waiting.get(message.id)?.(message);
  });

  async function send(method, params, sessionId) {
    const id = waiting.size + 1;
    const reply = new Promise(resolve => waiting.set(id, resolve));
    browser.stdio[3].write(JSON.stringify({ id, method, params, sessionId }) + "\0");
    const gone = exited.then(() => ({ error: { message: "Chromium has exited" } }));
    const { result, error } = await Promise.race([reply, gone]);
    if (error) throw new Error(`${method}: ${error.message}`);
    return result;
  }

  // If it were killed, its helpers could still be writing to the profile. It may not reply.
  async function close() {
    await Promise.allSettled([send("Browser.close")]);
    await exited;
    rmSync(profile, { recursive: true, force: true, maxRetries: 10 });
  }

  return { send, close };
}
