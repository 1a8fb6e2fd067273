// Serves the built site, and drives Chromium through its DevTools pipe.
import { spawn, spawnSync } from "node:child_process";
import { once } from "node:events";
import { mkdtemp, readFile, rm } from "node:fs/promises";
import { createServer } from "node:http";
import { tmpdir } from "node:os";
import { extname, join } from "node:path";
import { test } from "node:test";
import { setTimeout as sleep } from "node:timers/promises";
import { Tab, sourceOfCall } from "./tab.mjs";

const { SITE, CHROME, CHROME_PATH, STET_NO_BROWSER_SANDBOX } = process.env;
const contentTypes = { ".html": "text/html", ".js": "text/javascript", ".css": "text/css" };
const timeLimit = 300_000;

async function serve(request, response) {
  const { pathname } = new URL(request.url, "http://127.0.0.1");
  const file = join(SITE, pathname === "/" ? "index.html" : pathname);
  const body = await readFile(file).catch(() => null);
  const type = contentTypes[extname(file)] ?? "text/plain";
  response.writeHead(body ? 200 : 404, { "content-type": type }).end(body);
}

function findChromium() {
  const names = ["chromium", "chromium-browser", "google-chrome", "chrome-headless-shell"];
  const found = [CHROME, CHROME_PATH, ...names].find(
    (name) => name && !spawnSync(name, ["--version"]).error,
  );
  if (!found) throw new Error("Chromium isn't on PATH, and CHROME_PATH doesn't name it.");
  return found;
}

// Returns a function that sends one command, and waits for its result.
function connect(child) {
  const waiting = [];
  let unread = "";
  child.stdio[4].setEncoding("utf8").on("data", (text) => {
    const messages = (unread + text).split("\0");
    unread = messages.pop();
    for (const { id, result, error } of messages.map((message) => JSON.parse(message))) {
      if (error) waiting[id]?.reject(new Error(error.message));
      else waiting[id]?.resolve(result);
    }
  });
  child.on("exit", () => waiting.forEach(({ reject }) => reject(new Error("Chromium has gone."))));

  return (method, params, sessionId) => {
    const id = waiting.push(Promise.withResolvers()) - 1;
    child.stdio[3].write(JSON.stringify({ id, method, params, sessionId }) + "\0");
    return waiting[id].promise;
  };
}

// Starts Chromium, and closes it when the script's tests have ended, or the one test `scope` has.
export async function useChromium(scope = test, moreFlags = []) {
  const program = findChromium();
  const server = createServer(serve).listen(0, "127.0.0.1").unref();
  await once(server, "listening");
  const profile = await mkdtemp(join(tmpdir(), "fiddle-"));
  const flags = ["--headless", "--remote-debugging-pipe", "--disable-background-networking"];
  if (STET_NO_BROWSER_SANDBOX) flags.push("--no-sandbox");
  let child, exited, send;

  function launch() {
    child = spawn(program, [...flags, ...moreFlags, `--user-data-dir=${profile}`], {
      stdio: ["ignore", "ignore", "ignore", "pipe", "pipe"],
      timeout: timeLimit,
      detached: true,
    });
    exited = once(child, "exit");
    send = connect(child);
  }

  async function openIn(browserContextId, setUp = () => {}, settings) {
    const blank = { url: "about:blank", browserContextId, width: 1280, height: 1000 };
    const { targetId } = await send("Target.createTarget", { ...blank, newWindow: true });
    const { sessionId } = await send("Target.attachToTarget", { targetId, flatten: true });
    const tab = new Tab((method, params) => send(method, params, sessionId));
    await tab.send("Page.enable");
    const source = sourceOfCall(setUp, [settings]);
    await tab.send("Page.addScriptToEvaluateOnNewDocument", { source });
    await tab.send("Page.navigate", { url: `http://127.0.0.1:${server.address().port}/` });
    while (!(await tab.run(() => document.querySelector("main") !== null))) await sleep(20);
    return tab;
  }

  launch();
  scope.after(async () => {
    await Promise.allSettled([send("Browser.close"), exited]);
    server.close();
    await rm(profile, { recursive: true, force: true, maxRetries: 10 });
  });

  return {
    // Opens the page with empty storage. `setUp` runs there first, and is given `settings`.
    async open(setUp, settings) {
      const { browserContextId } = await send("Target.createBrowserContext");
      return openIn(browserContextId, setUp, settings);
    },

    // Opens the page on a screen of this size, and closes it when the test `t` ends.
    async openScreen(t, width, height, { isTouch = true } = {}) {
      const tab = await this.open();
      t.after(() => tab.send("Page.close"));
      await tab.setTouch(isTouch);
      await tab.resize(width, height);
      return tab;
    },

    // Opens the page with the storage that's kept on the disk.
    openOnDisk: (setUp) => openIn(undefined, setUp),

    // Kills all of this Chromium's processes, and starts it again.
    async crash() {
      process.kill(-child.pid, "SIGKILL");
      await exited;
      launch();
    },
  };
}
