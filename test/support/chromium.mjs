// Serves a built site on the loopback address, and drives Chromium there by its DevTools pipe.
import { spawn } from "node:child_process";
import { EventEmitter, once } from "node:events";
import { mkdtemp, readFile, rm } from "node:fs/promises";
import { createServer } from "node:http";
import { tmpdir } from "node:os";
import { extname, join } from "node:path";

const types = { ".html": "text/html", ".js": "text/javascript", ".css": "text/css" };

async function serve(site) {
  const server = createServer(async (request, response) => {
    const { pathname } = new URL(request.url, "http://127.0.0.1");
    const file = join(site, pathname === "/" ? "index.html" : pathname);
    const body = await readFile(file).catch(() => null);
    response.writeHead(body ? 200 : 404, { "content-type": types[extname(file)] ?? "" }).end(body);
  });

  await once(server.listen(0, "127.0.0.1"), "listening");
  return server.unref();
}

export async function openSite(site) {
  const server = await serve(site);
  const profile = await mkdtemp(join(tmpdir(), "roll-call-"));
  const flags = ["--headless", "--remote-debugging-pipe", `--user-data-dir=${profile}`];
  if (process.env.STET_NO_BROWSER_SANDBOX) flags.push("--no-sandbox");

  // A curve is smoothed differently where it crosses a tile's edge, so paint all in one piece.
  flags.push("--default-tile-width=4096", "--default-tile-height=4096", "--disable-partial-raster");
  const chromium = spawn(process.env.CHROME ?? process.env.CHROME_PATH ?? "chromium", flags, {
    stdio: ["ignore", "ignore", "ignore", "pipe", "pipe"],
    timeout: 300_000,
  });

  // A reply is known by its request's id, and an event by its name. Each ends with a zero byte.
  const messages = new EventEmitter();
  let unread = "";
  chromium.stdio[4].setEncoding("utf8").on("data", chunk => {
    const texts = (unread + chunk).split("\0");
    unread = texts.pop();
    for (const message of texts.map(text => JSON.parse(text))) {
      messages.emit(`${message.id ?? message.method}`, message);
    }
  });

  let id = 0, sessionId;
  async function send(method, params = {}) {
    chromium.stdio[3].write(`${JSON.stringify({ id: ++id, sessionId, method, params })}\0`);
    const [{ result, error }] = await once(messages, `${id}`);
    const failure = error ?? result.exceptionDetails;
    if (failure) throw new Error(`${method}: ${JSON.stringify(failure)}`);
    return result;
  }

  const { targetId } = await send("Target.createTarget", { url: "about:blank" });
  ({ sessionId } = await send("Target.attachToTarget", { targetId, flatten: true }));
  await send("Page.enable");

  const page = {
    async reload() {
      const url = `http://127.0.0.1:${server.address().port}/`;
      await Promise.all([once(messages, "Page.loadEventFired"), send("Page.navigate", { url })]);
    },

    // Calls a function in the page. Its arguments and its result go as JSON.
    async run(code, ...values) {
      const expression = `(${code})(...${JSON.stringify(values)})`;
      const options = { expression, awaitPromise: true, returnByValue: true };
      return (await send("Runtime.evaluate", options)).result.value;
    },

    addStyle: rules =>
      page.run(async text => {
        document.adoptedStyleSheets.push(await new CSSStyleSheet().replace(text));
      }, rules),

    resize: (width, height) =>
      send("Emulation.setDeviceMetricsOverride", {
        width, height, deviceScaleFactor: 2, mobile: false,
      }),

    // Runs the page's clock ahead, with its timers. The clock then stands still.
    async skipTime(milliseconds) {
      await Promise.all([
        once(messages, "Emulation.virtualTimeBudgetExpired"),
        send("Emulation.setVirtualTimePolicy", { policy: "advance", budget: milliseconds }),
      ]);
    },

    async screenshot() {
      const { data } = await send("Page.captureScreenshot", { optimizeForSpeed: true });
      return `data:image/png;base64,${data}`;
    },

    async close() {
      chromium.kill();
      await once(chromium, "close");
      await rm(profile, { recursive: true, maxRetries: 10 });
    },
  };

  await page.reload();
  return page;
}
