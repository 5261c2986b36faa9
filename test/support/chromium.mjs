// Serves the built site, and drives it in a headless Chromium through its debugging pipe.
import { spawn } from "node:child_process";
import { EventEmitter, once } from "node:events";
import { mkdtemp, readFile, rm } from "node:fs/promises";
import { createServer } from "node:http";
import { tmpdir } from "node:os";
import { join } from "node:path";

const laptop = { width: 1280, height: 800, hasTouch: false };

// Runs `work` with a tab, in which `script` runs ahead of the page's own code. `extraFiles` maps
// addresses to files that are served beside the site.
export async function withTab({ script = "", extraFiles = {}, device = laptop }, work) {
  const server = await serve(process.env.SITE, extraFiles);
  const profile = await mkdtemp(join(tmpdir(), "mud-"));
  const browser = launch(profile);
  try {
    await once(browser, "spawn");
    const origin = `http://127.0.0.1:${server.address().port}`;
    await work(await openTab(connect(browser), script, origin, device));
  } finally {
    server.close();
    if (browser.pid && browser.kill()) await once(browser, "close");
    await rm(profile, { recursive: true, force: true, maxRetries: 10 });
  }
}

async function serve(site, extraFiles) {
  const server = createServer(async (request, response) => {
    const { pathname } = new URL(request.url, "http://127.0.0.1");
    const file = extraFiles[pathname] ?? join(site, pathname === "/" ? "index.html" : pathname);
    const body = await readFile(file).catch(() => null);
    const type = pathname.endsWith(".js") ? "text/javascript" : "text/html";
    response.writeHead(body ? 200 : 404, { "content-type": type }).end(body);
  });

  await once(server.listen(0, "127.0.0.1"), "listening");
  return server;
}

function launch(profile) {
  const flags = [
    "--headless",
    "--mute-audio",
    "--autoplay-policy=document-user-activation-required",
    "--disable-background-networking",
    "--remote-debugging-pipe",
    `--user-data-dir=${profile}`,
  ];

  // Chromium won't start as root with its sandbox on.
  if (process.getuid() === 0) flags.push("--no-sandbox");
  const program = process.env.CHROME_PATH ?? process.env.CHROME ?? "chromium";
  return spawn(program, flags, { stdio: ["ignore", "ignore", "ignore", "pipe", "pipe"] });
}

// Gives `send`, which sends one command and gives its result, and `events`, which has the rest of
// what Chromium says.
function connect(browser) {
  const events = new EventEmitter();
  const waiting = new Map();
  let lastId = 0;
  let unread = "";
  browser.stdio[4].setEncoding("utf8").on("data", (text) => {
    const messages = (unread + text).split("\0");
    unread = messages.pop();
    for (const message of messages) {
      const reply = JSON.parse(message);
      if (reply.method) events.emit(reply.method, reply.params);
      else waiting.get(reply.id)?.(reply);
    }
  });

  browser.on("exit", () => waiting.forEach((answer) => answer({ error: { message: "it quit" } })));
  async function send(method, params, sessionId) {
    const id = ++lastId;
    browser.stdio[3].write(`${JSON.stringify({ id, method, params, sessionId })}\0`);
    const { result, error } = await new Promise((resolve) => waiting.set(id, resolve));
    if (error) throw new Error(`Chromium's ${method} failed: ${error.message}`);
    return result;
  }

  return { send, events };
}

async function openTab({ send, events }, script, origin, { width, height, hasTouch }) {
  const { targetId } = await send("Target.createTarget", { url: "about:blank" });
  const { sessionId } = await send("Target.attachToTarget", { targetId, flatten: true });
  const call = (method, params) => send(method, params, sessionId);
  await call("Page.enable");
  await call("Page.addScriptToEvaluateOnNewDocument", { source: script });
  await call("Emulation.setTouchEmulationEnabled", { enabled: hasTouch });
  const metrics = { width, height, deviceScaleFactor: 1, mobile: hasTouch };
  await call("Emulation.setDeviceMetricsOverride", metrics);

  // Calls a function inside the page.
  async function run(work, ...args) {
    const { result, exceptionDetails } = await call("Runtime.evaluate", {
      expression: `(${work})(...${JSON.stringify(args)})`,
      awaitPromise: true,
      returnByValue: true,
    });

    if (exceptionDetails) throw new Error(exceptionDetails.exception.description);
    return result.value;
  }

  // The pointer is a finger if the device has touch, and otherwise the mouse.
  function pointer(step, point) {
    if (hasTouch) {
      const type = { down: "touchStart", move: "touchMove", up: "touchEnd" }[step];
      return call("Input.dispatchTouchEvent", { type, touchPoints: step === "up" ? [] : [point] });
    }

    const type = { down: "mousePressed", move: "mouseMoved", up: "mouseReleased" }[step];
    return call("Input.dispatchMouseEvent", { type, ...point, button: "left", clickCount: 1 });
  }

  // Scrolls a control into view, and gives its middle.
  const reach = (label) => run(middleOfControl, label);

  // This is a real press, since a scripted one wouldn't let the page play sound.
  async function click(label) {
    const point = await reach(label);
    for (const step of ["down", "up"]) await pointer(step, point);
  }

  // Waits until `hasArrived` is true in the page and its lids have been drawn. A call fails if the
  // page is replaced while it runs.
  async function arrival(hasArrived, ...args) {
    for (const deadline = Date.now() + 120_000; Date.now() < deadline; ) {
      const isThere = await run(hasArrived, ...args).catch(() => false);
      if (isThere && (await run(drawsLids).catch(() => false))) return;
      await new Promise((resolve) => setTimeout(resolve, 10));
    }

    throw new Error("the page never came");
  }

  // This is the address bar, so it always loads a new page.
  async function visit(address) {
    await call("Page.navigate", { url: origin + address });
    await arrival(() => true);
  }

  async function reload() {
    const before = await run(() => performance.timeOrigin);
    await call("Page.reload");
    await arrival((before) => performance.timeOrigin !== before, before);
  }

  // Goes back or forward by some steps. It returns false if the site has no page there.
  async function go(steps) {
    const keyAt = (steps) => navigation.entries()[navigation.currentEntry.index + steps]?.key;
    const key = await run(keyAt, steps);
    if (!key) return false;
    const { currentIndex, entries } = await call("Page.getNavigationHistory");
    await call("Page.navigateToHistoryEntry", { entryId: entries[currentIndex + steps].id });
    await arrival((key) => navigation.currentEntry.key === key, key);
    return true;
  }

  // Gives every third frame that reaches the screen during `work`, as a PNG in base 64. The mud
  // never stops bubbling, so they keep coming.
  async function film(work) {
    const frames = [];
    events.on("Page.screencastFrame", (frame) => {
      frames.push(frame.data);

      // This fails if the page is being replaced, and the new one is filmed all the same.
      call("Page.screencastFrameAck", { sessionId: frame.sessionId }).catch(() => {});
    });

    await call("Page.startScreencast", { format: "png", everyNthFrame: 3 });
    await work();

    // A few frames may be on their way, and the last one has to be from after the work.
    const signal = AbortSignal.timeout(60_000);
    for (let more = 0; more < 3; more++) await once(events, "Page.screencastFrame", { signal });
    await call("Page.stopScreencast");
    events.removeAllListeners("Page.screencastFrame");
    return frames;
  }

  return { run, pointer, reach, click, visit, reload, go, film };
}

async function drawsLids() {
  for (let frame = 0; frame < 2; frame++) await new Promise(requestAnimationFrame);
  return document.querySelector(".lid") !== null;
}

// A link goes by how its text begins.
async function middleOfControl(label) {
  for (let tries = 0; tries < 600; tries++) {
    const control = [...document.querySelectorAll("button, label, a")].find((each) => {
      const name = each.ariaLabel ?? each.textContent.trim();
      return each.href ? name.startsWith(label) : name === label;
    });

    if (control) {
      control.scrollIntoView({ block: "center", behavior: "instant" });
      const { x, y, width, height } = control.getBoundingClientRect();
      return { x: x + width / 2, y: y + height / 2 };
    }

    await new Promise((resolve) => setTimeout(resolve, 50));
  }

  throw new Error(`nothing is labeled "${label}"`);
}
