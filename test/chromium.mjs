// Drives the built page in Chromium, for what a page test can't do: a flick that glides, a wide
// touch, a press that arrives late, and forced colors. The scripts beside this file import it.
import assert from "node:assert/strict";
import { spawn } from "node:child_process";
import { once } from "node:events";
import { mkdtemp, readFile, rm } from "node:fs/promises";
import { createServer } from "node:http";
import { tmpdir } from "node:os";
import { extname, join } from "node:path";
import { after } from "node:test";
import { setTimeout as sleep } from "node:timers/promises";

const contentTypes = { ".html": "text/html", ".js": "text/javascript", ".css": "text/css" };

const server = createServer(async (request, response) => {
  const path = request.url === "/" ? "/index.html" : request.url;
  const body = await readFile(join(process.env.SITE, path)).catch(() => null);
  response.writeHead(body ? 200 : 404, { "content-type": contentTypes[extname(path)] ?? "" });
  response.end(body);
});
await once(server.listen(0, "127.0.0.1"), "listening");

const profile = await mkdtemp(join(tmpdir(), "floppy-"));
const flags = ["--headless", "--remote-debugging-pipe", "--mute-audio"];
flags.push(`--user-data-dir=${profile}`);

// Root can't have Chromium's own sandbox, and says so here as it does for the page tests.
if (process.env.STET_NO_BROWSER_SANDBOX === "1") flags.push("--no-sandbox");
const chromium = spawn(process.env.CHROME_PATH ?? "chromium", flags, {
  stdio: ["ignore", "ignore", "ignore", "pipe", "pipe"],
});

const awaited = new Map();
let lastId = 0;
let unread = "";
chromium.stdio[4].setEncoding("utf8").on("data", (text) => {
  const messages = (unread + text).split("\0");
  unread = messages.pop();
  for (const message of messages.map((it) => JSON.parse(it))) awaited.get(message.id)?.(message);
});

async function send(method, params = {}, sessionId) {
  const id = ++lastId;
  chromium.stdio[3].write(JSON.stringify({ id, method, params, sessionId }) + "\0");
  const { result, error } = await new Promise((resolve) => awaited.set(id, resolve));
  awaited.delete(id);
  if (error) throw new Error(`${method}: ${error.message}`);
  return result;
}

after(async () => {
  send("Browser.close");
  await once(chromium, "exit");
  server.close();
  await rm(profile, { recursive: true, force: true, maxRetries: 5 });
});

// This runs in the page. After `pause`, frames come only from `run`, so that a test's timing
// doesn't depend on how busy the computer is.
function installClock() {
  const realFrame = window.requestAnimationFrame.bind(window);
  let waiting = [];
  let now = null;
  let lastFrame = 0;
  const release = (time) => waiting.splice(0).forEach((callback) => callback(time));
  window.requestAnimationFrame = (callback) => {
    waiting.push(callback);
    return realFrame((time) => now === null && release(time));
  };

  window.clock = {
    pause: () => (now = lastFrame = performance.now()),
    resume: () => ((now = null), realFrame(release)),
    now: () => now,
    async run(ms, frameMs) {
      for (now += ms; lastFrame + frameMs <= now; await scheduler.yield()) {
        release((lastFrame += frameMs));
      }
    },
  };
}

class Tab {
  constructor(session) {
    this.send = (method, params) => send(method, params, session);
  }

  // Calls a function in the page.
  async ask(question, ...values) {
    const { result, exceptionDetails } = await this.send("Runtime.evaluate", {
      expression: `(${question})(...${JSON.stringify(values)})`,
      awaitPromise: true,
      returnByValue: true,
    });
    if (exceptionDetails) throw new Error(exceptionDetails.exception.description);
    return result.value;
  }

  async load() {
    await this.ask(() => document.querySelector("main")?.remove());
    await this.send("Page.navigate", { url: `http://127.0.0.1:${server.address().port}/` });
    while (!(await this.count("#scene").catch(() => 0))) await sleep(20);
    await this.ask(() => clock.pause());
  }

  // Lets time pass on the page's paused clock.
  wait(ms, frameMs = 1000 / 60) {
    return this.ask((ms, frameMs) => clock.run(ms, frameMs), ms, frameMs);
  }

  async waitFor(selector, text) {
    for (let i = 0; i < 300 && (await this.text(selector)) !== text; i++) await this.wait(100);
    assert.equal(await this.text(selector), text);
  }

  count(selector) {
    return this.ask((it) => document.querySelectorAll(it).length, selector);
  }

  text(selector) {
    const read = (it) => [...document.querySelectorAll(it)].map((part) => part.textContent);
    return this.ask(read, selector).then((texts) => texts.join(" | "));
  }

  // Where in the window a point of the picture is.
  placeOf(x, y) {
    const find = (x, y) => new DOMPoint(x, y).matrixTransform(scene.getScreenCTM()).toJSON();
    return this.ask(find, x, y);
  }

  // The middle of the element, in the window.
  middleOf(selector) {
    return this.ask((it) => {
      const { x, y, width, height } = document.querySelector(it).getBoundingClientRect();
      return { x: x + width / 2, y: y + height / 2 };
    }, selector);
  }

  async press(keys, timestamp) {
    for (const key of keys.split(" ")) {
      for (const type of ["keyDown", "keyUp"]) {
        await this.send("Input.dispatchKeyEvent", { type, key, timestamp });
      }
    }
  }

  // `type` is "Pressed" or "Released".
  mouse(type, { x, y }, timestamp) {
    const event = { type: `mouse${type}`, x, y, button: "left", clickCount: 1, timestamp };
    return this.send("Input.dispatchMouseEvent", event);
  }

  // `type` is "Start", "Move", "End" or "Cancel", and `touches` are those that it happens to.
  touch(type, touches, timestamp) {
    const touchPoints = touches.map(({ x, y, id = 0, width = 2 }) => {
      return { x, y, id, radiusX: width / 2, radiusY: width / 2 };
    });
    return this.send("Input.dispatchTouchEvent", { type: `touch${type}`, touchPoints, timestamp });
  }

  async tap(touch, timestamp) {
    await this.touch("Start", [touch], timestamp);
    await this.touch("End", [touch], timestamp);
    await this.settle();
  }

  // Waits for any click that's on its way.
  settle() {
    return this.ask(() => new Promise((resolve) => setTimeout(resolve, 30)));
  }
}

// Opens the page on a touch screen, with nothing saved and its clock paused, until the test ends.
export async function openPhone(context, width = 390, height = 800) {
  const { browserContextId } = await send("Target.createBrowserContext");
  context.after(() => send("Target.disposeBrowserContext", { browserContextId }));
  const { targetId } = await send("Target.createTarget", { url: "about:blank", browserContextId });
  const tab = new Tab((await send("Target.attachToTarget", { targetId, flatten: true })).sessionId);
  await tab.send("Page.enable");
  await tab.send("Page.addScriptToEvaluateOnNewDocument", { source: `(${installClock})()` });
  const screen = { width, height, deviceScaleFactor: 1, mobile: true };
  await tab.send("Emulation.setDeviceMetricsOverride", screen);
  await tab.send("Emulation.setTouchEmulationEnabled", { enabled: true, maxTouchPoints: 5 });
  await tab.load();
  return tab;
}
