// Opens the built site on an emulated phone, in a Chromium that's driven through its own protocol.
import { spawn } from "node:child_process";
import { once } from "node:events";
import { mkdtempSync, readFileSync, rmSync } from "node:fs";
import { createServer } from "node:http";
import { tmpdir } from "node:os";
import { extname, join } from "node:path";
import { after } from "node:test";
import { setTimeout as sleep } from "node:timers/promises";

const types = { ".html": "text/html", ".js": "text/javascript", ".svg": "image/svg+xml" };

const server = createServer((request, response) => {
  const path = new URL(request.url, "http://site").pathname.replace(/\/$/, "/index.html");
  try {
    const body = readFileSync(join(process.env.SITE, path));
    response.writeHead(200, { "content-type": types[extname(path)] }).end(body);
  } catch {
    response.writeHead(404).end();
  }
});
await once(server.listen(0, "127.0.0.1"), "listening");
server.unref();

const profile = mkdtempSync(join(tmpdir(), "phone-"));
const chromium = spawn(
  process.env.CHROME_PATH ?? process.env.CHROME ?? "chromium",
  ["--headless", "--no-sandbox", "--remote-debugging-pipe", `--user-data-dir=${profile}`],
  { stdio: ["ignore", "ignore", "ignore", "pipe", "pipe"] },
);

const replies = new Map();
let lastId = 0, unread = "";
chromium.stdio[4].setEncoding("utf8").on("data", chunk => {
  const messages = (unread + chunk).split("\0");
  unread = messages.pop();
  for (const message of messages.map(text => JSON.parse(text))) replies.get(message.id)?.(message);
});

async function call(method, params, sessionId) {
  const id = ++lastId;
  chromium.stdio[3].write(JSON.stringify({ id, method, params, sessionId }) + "\0");
  const { result, error } = await new Promise(resolve => replies.set(id, resolve));
  if (error) throw new Error(`${method}: ${error.message}`);
  return result;
}

after(async () => {
  server.close();
  call("Browser.close");
  await once(chromium, "close");
  rmSync(profile, { recursive: true, force: true, maxRetries: 10 });
});

// `text` is the browser's own size of text, in pixels.
export async function openPhone(save, { width = 390, height = 664, text = 16 } = {}) {
  const { browserContextId } = await call("Target.createBrowserContext");
  const { targetId } = await call("Target.createTarget", { url: "about:blank", browserContextId });
  const { sessionId } = await call("Target.attachToTarget", { targetId, flatten: true });
  const send = (method, params) => call(method, params, sessionId);
  const fingers = new Map();
  const touch = (type, touchPoints) => send("Input.dispatchTouchEvent", { type, touchPoints });

  const phone = {
    send,
    close: () => call("Target.disposeBrowserContext", { browserContextId }),

    async read(expression) {
      const { result, exceptionDetails } = await send("Runtime.evaluate", { expression, returnByValue: true });
      if (exceptionDetails) throw new Error(`${expression}: ${result.description}`);
      return result.value;
    },

    async until(expression) {
      for (let tries = 0; tries < 1000; tries++) {
        if (await phone.read(`Boolean(${expression})`)) return;
        await sleep(50);
      }
      throw new Error(`it never came true that ${expression}`);
    },

    box: selector => phone.read(`document.querySelector("${selector}").getBoundingClientRect().toJSON()`),

    async middle(selector) {
      const { x, y, width, height } = await phone.box(selector);
      return { x: x + width / 2, y: y + height / 2 };
    },

    async land(id, { x, y }) {
      fingers.set(id, { id, x, y });
      await touch("touchStart", [...fingers.values()]);
    },

    // Moves some fingers at once. Each shift is [id, right, down].
    async slide(...shifts) {
      for (let step = 0; step < 10; step++) {
        for (const [id, right, down] of shifts) {
          const { x, y } = fingers.get(id);
          fingers.set(id, { id, x: x + right / 10, y: y + down / 10 });
        }
        await touch("touchMove", [...fingers.values()]);
      }
    },

    async lift(id) {
      await touch("touchEnd", [fingers.get(id)]);
      fingers.delete(id);
    },
  };

  await send("Page.enable");
  await send("Emulation.setDeviceMetricsOverride", { width, height, deviceScaleFactor: 1, mobile: true });
  await send("Emulation.setTouchEmulationEnabled", { enabled: true, maxTouchPoints: 5 });
  await send("Page.setFontSizes", { fontSizes: { standard: text } });
  await send("Page.addScriptToEvaluateOnNewDocument", { source: `localStorage.dinner ??= ${JSON.stringify(JSON.stringify(save))}` });
  await send("Page.navigate", { url: `http://127.0.0.1:${server.address().port}/` });
  await phone.until(`document.querySelector(".scene")`);
  return phone;
}
