// Opens the built site in Chromium, for what a page test can't reach, such as its audio and the
// cache that Back uses.
import { spawn } from "node:child_process";
import { once } from "node:events";
import { existsSync, mkdtempSync, readFileSync, writeFileSync } from "node:fs";
import { rm } from "node:fs/promises";
import { createServer } from "node:http";
import { tmpdir } from "node:os";
import { delimiter, extname, join } from "node:path";
import { setTimeout as sleep } from "node:timers/promises";

const { CHROME, CHROME_PATH, PATH, SITE, SKIP_FILE } = process.env;
const patience = 60_000;
const types = { ".html": "text/html", ".js": "text/javascript", ".css": "text/css" };

export const firstGame = ["introduces", "milkshake", "warping", "noon", "noon"];

function findChromium() {
  const names = ["chromium", "chromium-browser", "google-chrome", "chrome-headless-shell"];
  const onPath = PATH.split(delimiter).flatMap((folder) => names.map((name) => join(folder, name)));
  return CHROME ?? CHROME_PATH ?? onPath.find(existsSync);
}

function serve(request, response) {
  const path = request.url.split("?")[0];
  const file = join(SITE, path === "/" ? "index.html" : path);
  if (!existsSync(file)) return response.writeHead(404).end();
  response.writeHead(200, { "content-type": types[extname(file)] ?? "application/octet-stream" });
  response.end(readFileSync(file));
}

// Returns a function that sends a DevTools command, and gives its result.
function connect(browser) {
  const waiting = new Map();
  let lastId = 0;
  let unread = "";
  browser.stdio[4].setEncoding("utf8").on("data", (text) => {
    const messages = (unread + text).split("\0");
    unread = messages.pop();
    for (const message of messages.map((it) => JSON.parse(it))) waiting.get(message.id)?.(message);
  });

  return (method, params, sessionId) =>
    new Promise((resolve, reject) => {
      const fail = (why) => reject(new Error(`${method}: ${why}`));
      setTimeout(fail, patience, "no answer").unref();
      waiting.set(++lastId, ({ result, error }) => (error ? fail(error.message) : resolve(result)));
      browser.stdio[3].write(JSON.stringify({ id: lastId, method, params, sessionId }) + "\0");
    });
}

function tabOf(origin, send) {
  const tab = {
    send,

    // Calls `code` in the page. It counts as a gesture of the player's.
    async run(code, ...args) {
      const expression = `(${code})(...${JSON.stringify(args)})`;
      const options = { expression, awaitPromise: true, returnByValue: true, userGesture: true };
      const { result, exceptionDetails } = await send("Runtime.evaluate", options);
      if (exceptionDetails) throw new Error(result.description);
      return result.value;
    },

    // An error only means "not yet", since the page may be loading.
    async until(code, ...args) {
      for (const end = Date.now() + patience; Date.now() < end; await sleep(50)) {
        if (await tab.run(code, ...args).catch(() => false)) return;
      }

      throw new Error(`this never came true of ${JSON.stringify(args)}: ${code}`);
    },

    beforeEachPage: (code) =>
      send("Page.addScriptToEvaluateOnNewDocument", { source: `(${code})()` }),

    showsPan: (number) => tab.until((end) => document.title.endsWith(end), `No. ${number}`),

    visit: (address) => send("Page.navigate", { url: origin + address }),

    async openPan(number) {
      await tab.visit(`/?pan=${number}`);
      await tab.showsPan(number);
    },

    click: (label) =>
      tab.run((name) => {
        const buttons = [...document.querySelectorAll("button")];
        buttons.find((it) => (it.ariaLabel ?? it.textContent) === name).click();
      }, label),

    async swirl(word) {
      const lines = ".ledger b, .side.player b";
      const before = await tab.run((css) => document.querySelectorAll(css).length, lines);
      await tab.run(() => document.getElementById("word").focus());
      await send("Input.insertText", { text: word });
      await tab.click("Swirl");
      await tab.until((css, count) => document.querySelectorAll(css).length > count, lines, before);
    },
  };

  return tab;
}

export async function withTab(steps) {
  const program = findChromium();
  if (!program) return writeFileSync(SKIP_FILE, "Chromium wasn't found.");

  const server = createServer(serve).listen(0, "127.0.0.1");
  await once(server, "listening");
  const origin = `http://127.0.0.1:${server.address().port}`;
  const profile = mkdtempSync(join(tmpdir(), "panning-"));
  const flags = ["--headless", "--no-sandbox", "--mute-audio", "--remote-debugging-pipe"];
  const browser = spawn(program, [...flags, `--user-data-dir=${profile}`], {
    env: { ...process.env, TMPDIR: profile },
    stdio: ["ignore", "ignore", "ignore", "pipe", "pipe"],
    detached: true,
  });
  const exited = once(browser, "exit");
  try {
    const send = connect(browser);
    const { targetId } = await send("Target.createTarget", { url: "about:blank" });
    const { sessionId } = await send("Target.attachToTarget", { targetId, flatten: true });
    await send("Page.enable", {}, sessionId);
    await steps(tabOf(origin, (method, params) => send(method, params, sessionId)));
  } finally {
    // Its helpers go with it, or they would still be writing to the profile as it's removed.
    process.kill(-browser.pid, "SIGKILL");
    await exited;
    server.closeAllConnections();
    server.close();
    await rm(profile, { recursive: true, force: true, maxRetries: 10 });
  }
}
