// Opens the built page in Chromium, through DevTools. Frames come only when they're asked for, and
// the GPU draws nothing, so a run is quick and doesn't depend on the machine's speed.
import { spawn } from "node:child_process";
import { once } from "node:events";
import { existsSync, mkdtempSync, readFileSync, rmSync } from "node:fs";
import { createServer } from "node:http";
import { tmpdir } from "node:os";
import { join } from "node:path";

// This runs in the page, before the page's own script.
function takeOverFrames() {
  let waiting = [], now = 0;
  window.requestAnimationFrame = callback => waiting.push(callback);
  window.runFrames = async count => {
    for (let frame = 0; frame < count; frame++) {
      now += 200;
      for (const callback of waiting.splice(0)) callback(now);
      await new Promise(resolve => setTimeout(resolve));
    }
  };

  GPURenderPassEncoder.prototype.draw = GPURenderPassEncoder.prototype.drawIndexed = () => {};
}

async function serve(site) {
  const server = createServer((request, response) => {
    const file = join(site, request.url === "/" ? "index.html" : request.url);
    if (!existsSync(file)) return response.writeHead(404).end();
    response.setHeader("content-type", file.endsWith(".js") ? "text/javascript" : "text/html");
    response.end(readFileSync(file));
  });

  await once(server.listen(0, "127.0.0.1"), "listening");
  return server;
}

// Returns a function that sends one DevTools command, and waits for its answer.
function connect(chromium) {
  const answers = new Map();
  let unread = "";
  chromium.stdio[4].setEncoding("utf8").on("data", text => {
    const messages = (unread + text).split("\0");
    unread = messages.pop();
    for (const message of messages.map(JSON.parse)) answers.get(message.id)?.(message);
  });

  return (method, params = {}, sessionId) => new Promise((resolve, reject) => {
    const id = answers.size + 1;
    answers.set(id, ({ result, error }) => error ? reject(Error(error.message)) : resolve(result));
    chromium.stdio[3].write(JSON.stringify({ id, method, params, sessionId }) + "\0");
  });
}

// Calls `use` with a tab of 1280 by 800, and then closes everything.
export async function withTab(use) {
  const server = await serve(process.env.SITE);
  const profile = mkdtempSync(join(tmpdir(), "lake-"));
  const chromium = spawn(process.env.CHROME_PATH ?? "chromium", [
    "--headless",
    "--remote-debugging-pipe",
    "--disable-background-networking",
    "--enable-unsafe-webgpu",
    "--enable-features=Vulkan",
    "--use-vulkan=swiftshader",
    "--use-angle=swiftshader",
    "--use-webgpu-adapter=swiftshader",
    `--user-data-dir=${profile}`,
    // Chromium has no sandbox for root.
    ...(process.getuid() === 0 ? ["--no-sandbox"] : []),
  ], { stdio: ["ignore", "ignore", "ignore", "pipe", "pipe"] });

  const closed = once(chromium, "exit"), command = connect(chromium);
  try {
    const { targetId } = await command("Target.createTarget", { url: "about:blank" });
    const { sessionId } = await command("Target.attachToTarget", { targetId, flatten: true });
    const send = (method, params) => command(method, params, sessionId);
    await send("Page.enable");
    await send("Page.addScriptToEvaluateOnNewDocument", { source: `(${takeOverFrames})()` });

    // A coarse screen makes a small canvas, which is quicker to clear.
    const resize = (width, height) => send("Emulation.setDeviceMetricsOverride",
      { width, height, deviceScaleFactor: 0.25, mobile: false });
    await resize(1280, 800);

    const evaluate = async expression => {
      const { result, exceptionDetails } =
        await send("Runtime.evaluate", { expression, awaitPromise: true, returnByValue: true });
      if (exceptionDetails) throw Error(result.description);
      return result.value;
    };

    const load = async () => {
      await send("Page.navigate", { url: `http://127.0.0.1:${server.address().port}/` });
      while (!await evaluate(`document.querySelector(".almanac") !== null`)) {
        await evaluate("window.runFrames?.(1)");
      }
    };

    const type = async key => {
      for (const type of ["keyDown", "keyUp"]) await send("Input.dispatchKeyEvent", { type, key });
    };

    const frames = count => evaluate(`runFrames(${count})`);
    await use({ send, evaluate, load, frames, resize, type });
  } finally {
    command("Browser.close");
    await closed;
    server.close();
    rmSync(profile, { recursive: true, force: true, maxRetries: 5 });
  }
}
