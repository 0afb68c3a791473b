// Opens the built site in Chromium with forced colors, which test_tabs can't turn on.
import { spawn } from "node:child_process";
import { once } from "node:events";
import { mkdtempSync, readFileSync, rmSync } from "node:fs";
import { createServer } from "node:http";
import { tmpdir } from "node:os";
import { extname, join } from "node:path";

const types = { ".html": "text/html", ".js": "text/javascript", ".svg": "image/svg+xml" };

async function serve(site) {
  const server = createServer((request, response) => {
    const path = new URL(request.url, "http://localhost").pathname.replace(/\/$/, "/index.html");
    try {
      const body = readFileSync(join(site, path));
      response.writeHead(200, { "content-type": types[extname(path)] ?? "text/plain" }).end(body);
    } catch {
      response.writeHead(404).end();
    }
  });
  await once(server.listen(0, "127.0.0.1"), "listening");
  return server.unref();  // So the script ends if Chromium does.
}

// Returns a function that sends a DevTools command. Chromium quits when its pipe closes.
function connect(chromium) {
  const waiting = new Map();
  let lastId = 0, unread = "";
  chromium.stdio[4].setEncoding("utf8").on("data", (text) => {
    const messages = (unread + text).split("\0");
    unread = messages.pop();
    for (const message of messages.map((it) => JSON.parse(it))) waiting.get(message.id)?.(message);
  });
  return async (method, params = {}, sessionId) => {
    const id = ++lastId;
    chromium.stdio[3].write(JSON.stringify({ id, method, params, sessionId }) + "\0");
    const { result, error } = await new Promise((resolve) => waiting.set(id, resolve));
    if (error) throw new Error(`${method}: ${error.message}`);
    return result;
  };
}

export async function openPage(site) {
  const server = await serve(site);
  const profile = mkdtempSync(join(tmpdir(), "tiny-floats-"));
  const flags = ["--headless", "--remote-debugging-pipe", `--user-data-dir=${profile}`];
  flags.push("--blink-settings=primaryHoverType=2,availableHoverTypes=2");  // As if it had a mouse.
  if (process.getuid() === 0) flags.push("--no-sandbox");  // It won't start as root otherwise.
  const program = process.env.CHROME ?? process.env.CHROME_PATH ?? "chromium";
  const chromium = spawn(program, flags, { stdio: ["ignore", "ignore", "ignore", "pipe", "pipe"] });
  const call = connect(chromium);
  const { targetId } = await call("Target.createTarget", { url: "about:blank" });
  const { sessionId } = await call("Target.attachToTarget", { targetId, flatten: true });
  const send = (method, params) => call(method, params, sessionId);
  const address = `http://127.0.0.1:${server.address().port}/`;

  const page = {
    // Calls a function in the page. It can't use anything from this script but its arguments.
    async run(code, ...args) {
      const expression = `(${code})(...${JSON.stringify(args)})`;
      const { result, exceptionDetails } =
        await send("Runtime.evaluate", { expression, awaitPromise: true, returnByValue: true });
      if (exceptionDetails) throw new Error(exceptionDetails.exception.description);
      return result.value;
    },

    async setTheme(theme) {
      const media = {
        "forced-colors": "active",
        "prefers-color-scheme": theme,
        "prefers-reduced-motion": "reduce",
      };
      const features = Object.entries(media).map(([name, value]) => ({ name, value }));
      await send("Emulation.setEmulatedMedia", { features });
    },

    // Loads the page afresh, with this text as its saved drill.
    async load(saved) {
      const source = `localStorage.setItem("drill", ${JSON.stringify(saved)})`;
      const script = await send("Page.addScriptToEvaluateOnNewDocument", { source });
      await send("Page.navigate", { url: address });
      await page.run(async () => {
        while (!document.querySelector(".sheet")) await new Promise(requestAnimationFrame);
      });
      await send("Page.removeScriptToEvaluateOnNewDocument", script);
      await page.settle();
    },

    settle: () => page.run(async () => {
      for (let frame = 0; frame < 3; frame++) await new Promise(requestAnimationFrame);
      for (const animation of document.getAnimations()) animation.finish();
    }),

    // Moves the pointer to the first match whose text starts with these words.
    async hover(selector, words = "") {
      const point = await page.run((selector, words) => {
        const all = [...document.querySelectorAll(selector)];
        const box = all.find((it) => it.textContent.startsWith(words)).getBoundingClientRect();
        return { x: box.x + box.width / 2, y: box.y + box.height / 2 };
      }, selector, words);
      await send("Input.dispatchMouseEvent", { type: "mouseMoved", ...point });
      await page.settle();
      return point;
    },

    async click(selector, words = "") {
      const point = await page.hover(selector, words);
      for (const type of ["mousePressed", "mouseReleased"]) {
        await send("Input.dispatchMouseEvent", { type, button: "left", clickCount: 1, ...point });
      }
      await page.settle();
    },

    async choose(label, option) {
      await page.run((label, option) => {
        const menu = document.querySelector(`select[aria-label="${label}"]`);
        menu.selectedIndex = [...menu.options].findIndex((it) => it.text === option);
        menu.dispatchEvent(new Event("input", { bubbles: true }));
        menu.dispatchEvent(new Event("change", { bubbles: true }));
      }, label, option);
      await page.settle();
    },

    texts: (selector) => page.run((selector) => {
      return [...document.querySelectorAll(selector)].map((it) => it.textContent);
    }, selector),

    boxes: (selector) => page.run((selector) => {
      const all = [...document.querySelectorAll(selector)];
      return all.map((it) => it.getBoundingClientRect().toJSON());
    }, selector),

    // A PNG of the window, in base64.
    picture: async () => (await send("Page.captureScreenshot", { optimizeForSpeed: true })).data,

    async close() {
      await Promise.all([once(chromium, "exit"), call("Browser.close")]);
      server.close();
      rmSync(profile, { recursive: true, force: true, maxRetries: 5 });
    },
  };

  await send("Page.enable");

  // This is tall enough for any screen. At twice the scale, a thin stroke has its full color.
  const metrics = { width: 1280, height: 1600, deviceScaleFactor: 2, mobile: false };
  await send("Emulation.setDeviceMetricsOverride", metrics);
  return page;
}
