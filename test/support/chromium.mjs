// Serves the built site, and drives it in a headless Chromium through its debugging pipe.
import { spawn } from "node:child_process";
import { once } from "node:events";
import { mkdtemp, readFile, rm } from "node:fs/promises";
import { createServer } from "node:http";
import { tmpdir } from "node:os";
import { join } from "node:path";

// Runs `work` with a tab, in which `script` runs ahead of the page's own code. `extraFiles` maps
// addresses to files that are served beside the site.
export async function withTab({ script = "", extraFiles = {} }, work) {
  const server = await serve(process.env.SITE, extraFiles);
  const profile = await mkdtemp(join(tmpdir(), "mud-"));
  const browser = launch(profile);
  try {
    await once(browser, "spawn");
    const origin = `http://127.0.0.1:${server.address().port}`;
    await work(await openTab(connect(browser), script, origin));
  } finally {
    server.close();
    if (browser.pid && browser.kill()) await once(browser, "close");
    await rm(profile, { recursive: true, force: true, maxRetries: 10 });
  }
}

async function serve(site, extraFiles) {
  const server = createServer(async (request, response) => {
    const { pathname } = new URL(request.url, "http://127.0.0.1");
    const file = extraFiles[pathname] ?? join(site, pathname === "/" ? "index.html" : pathname);
    const body = await readFile(file).catch(() => null);
    const type = pathname.endsWith(".js") ? "text/javascript" : "text/html";
    response.writeHead(body ? 200 : 404, { "content-type": type }).end(body);
  });

  await once(server.listen(0, "127.0.0.1"), "listening");
  return server;
}

function launch(profile) {
  const flags = [
    "--headless",
    "--mute-audio",
    "--autoplay-policy=document-user-activation-required",
    "--disable-background-networking",
    "--remote-debugging-pipe",
    `--user-data-dir=${profile}`,
  ];

  // Chromium won't start as root with its sandbox on.
  if (process.getuid() === 0) flags.push("--no-sandbox");
  const program = process.env.CHROME_PATH ?? process.env.CHROME ?? "chromium";
  return spawn(program, flags, { stdio: ["ignore", "ignore", "ignore", "pipe", "pipe"] });
}

// Returns a function that sends one command and gives its result.
function connect(browser) {
  const waiting = new Map();
  let lastId = 0;
  let unread = "";
  browser.stdio[4].setEncoding("utf8").on("data", (text) => {
    const messages = (unread + text).split("\0");
    unread = messages.pop();
    for (const message of messages) {
      const reply = JSON.parse(message);
      waiting.get(reply.id)?.(reply);
    }
  });

  browser.on("exit", () => waiting.forEach((answer) => answer({ error: { message: "it quit" } })));
  return async (method, params, sessionId) => {
    const id = ++lastId;
    browser.stdio[3].write(`${JSON.stringify({ id, method, params, sessionId })}\0`);
    const { result, error } = await new Promise((resolve) => waiting.set(id, resolve));
    if (error) throw new Error(`Chromium's ${method} failed: ${error.message}`);
    return result;
  };
}

async function openTab(send, script, origin) {
  const { targetId } = await send("Target.createTarget", { url: "about:blank" });
  const { sessionId } = await send("Target.attachToTarget", { targetId, flatten: true });
  const call = (method, params) => send(method, params, sessionId);
  await call("Page.enable");
  await call("Page.addScriptToEvaluateOnNewDocument", { source: script });

  // Calls a function inside the page.
  async function run(work, ...args) {
    const { result, exceptionDetails } = await call("Runtime.evaluate", {
      expression: `(${work})(...${JSON.stringify(args)})`,
      awaitPromise: true,
      returnByValue: true,
    });

    if (exceptionDetails) throw new Error(result.description);
    return result.value;
  }

  // This is a real press of the mouse, since a scripted one wouldn't let the page play sound.
  async function click(label) {
    const point = await run(middleOfControl, label);
    for (const type of ["mousePressed", "mouseReleased"]) {
      await call("Input.dispatchMouseEvent", { type, ...point, button: "left", clickCount: 1 });
    }
  }

  return { run, click, visit: (address) => call("Page.navigate", { url: origin + address }) };
}

async function middleOfControl(label) {
  for (let tries = 0; tries < 600; tries++) {
    const controls = [...document.querySelectorAll("button, label")];
    const control = controls.find((each) => each.textContent.trim() === label);
    if (control) {
      control.scrollIntoView({ block: "center", behavior: "instant" });
      const { x, y, width, height } = control.getBoundingClientRect();
      return { x: x + width / 2, y: y + height / 2 };
    }

    await new Promise((resolve) => setTimeout(resolve, 50));
  }

  throw new Error(`nothing is labeled "${label}"`);
}
