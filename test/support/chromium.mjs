// Drives the built page in Chromium, for what a page test can't do.
import { spawn } from "node:child_process";
import { once } from "node:events";
import { mkdtempSync, readFileSync, rmSync } from "node:fs";
import { createServer } from "node:http";
import { tmpdir } from "node:os";
import { extname, join } from "node:path";

const types = {
  ".html": "text/html",
  ".js": "text/javascript",
  ".css": "text/css",
  ".svg": "image/svg+xml",
};

function serveSite(request, response) {
  const file = request.url === "/" ? "index.html" : request.url;
  try {
    const body = readFileSync(join(process.env.SITE, file));
    response.writeHead(200, { "content-type": types[extname(file)] ?? "text/plain" }).end(body);
  } catch {
    response.writeHead(404).end();
  }
}

// Opens the page in a window of 1440 by 900, and gives `steps` its tab.
export async function withPage(steps) {
  const server = createServer(serveSite).listen(0, "127.0.0.1");
  await once(server, "listening");
  const folder = mkdtempSync(join(tmpdir(), "market-"));
  const chromium = spawn(
    process.env.CHROME_PATH ?? "chromium",
    ["--headless", "--no-sandbox", "--remote-debugging-pipe", `--user-data-dir=${folder}`],
    { stdio: ["ignore", "ignore", "ignore", "pipe", "pipe"], timeout: 120_000 },
  );
  const closed = new Promise((resolve) => chromium.on("close", resolve));

  const waiting = new Map();
  let lastId = 0;
  let unread = "";
  chromium.stdio[4].setEncoding("utf8").on("data", (text) => {
    const messages = (unread + text).split("\0");
    unread = messages.pop();
    for (const reply of messages.map((it) => JSON.parse(it))) waiting.get(reply.id)?.(reply);
  });

  async function call(method, params = {}, sessionId) {
    const id = ++lastId;
    chromium.stdio[3].write(JSON.stringify({ id, method, params, sessionId }) + "\0");
    const reply = await Promise.race([new Promise((resolve) => waiting.set(id, resolve)), closed]);
    if (!reply?.result) throw new Error(`${method}: ${reply?.error?.message ?? "Chromium ended"}`);
    return reply.result;
  }

  try {
    const { targetId } = await call("Target.createTarget", { url: "about:blank" });
    const { sessionId } = await call("Target.attachToTarget", { targetId, flatten: true });
    const send = (method, params) => call(method, params, sessionId);
    const tab = {
      folder,
      send,
      async run(expression) {
        const options = { expression, awaitPromise: true, returnByValue: true };
        const { result, exceptionDetails } = await send("Runtime.evaluate", options);
        if (exceptionDetails) throw new Error(result.description);
        return result.value;
      },
      resize: (width, height) =>
        send("Emulation.setDeviceMetricsOverride", {
          width,
          height,
          deviceScaleFactor: 1,
          mobile: false,
        }),
      async visit(url) {
        await send("Page.navigate", { url });
        await until(() =>
          tab.run(`location.href === "${url}" && document.readyState === "complete"
            && document.querySelector("#picture") !== null`),
        );
      },
    };

    await tab.resize(1440, 900);
    await tab.visit(`http://127.0.0.1:${server.address().port}/`);
    await steps(tab);
  } finally {
    await call("Browser.close").catch(() => chromium.kill());
    await closed;
    server.close();
    rmSync(folder, { recursive: true, force: true, maxRetries: 10 });
  }
}

export async function until(condition) {
  for (let tries = 0; !(await condition()); tries++) {
    if (tries === 600) throw new Error(`this never came true: ${condition}`);
    await new Promise((resolve) => setTimeout(resolve, 50));
  }
}
