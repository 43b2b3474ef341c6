// Serves the built page on the loopback address, and drives it in Chromium.
import { spawn } from "node:child_process";
import { once } from "node:events";
import { mkdtemp, readFile, rm, writeFile } from "node:fs/promises";
import { createServer } from "node:http";
import { tmpdir } from "node:os";
import { extname, join } from "node:path";
import { setTimeout as sleep } from "node:timers/promises";

const types = { ".html": "text/html", ".js": "text/javascript", ".css": "text/css" };

export function withPage(site, steps) {
  return withDevice(site, visit => visit(steps));
}

// Each visit starts the same browser again, and ends by killing it with no warning.
export async function withDevice(site, use) {
  const server = createServer(async (request, response) => {
    const path = join(site, request.url === "/" ? "index.html" : join("/", request.url));
    const body = await readFile(path).catch(() => null);
    response.writeHead(body ? 200 : 404, { "content-type": types[extname(path)] ?? "text/plain" });
    response.end(body);
  }).listen(0, "127.0.0.1");
  await once(server, "listening");

  const profile = await mkdtemp(join(tmpdir(), "sheets-"));
  try {
    await use(steps => visit(`http://127.0.0.1:${server.address().port}/`, profile, steps));
  } finally {
    server.close();
    await rm(profile, { recursive: true, force: true, maxRetries: 10 });
  }
}

async function visit(url, profile, steps) {
  const flags = ["--headless", "--remote-debugging-pipe", "--disable-background-networking"];
  if (process.env.STET_NO_BROWSER_SANDBOX === "1") flags.push("--no-sandbox");
  const chromium = spawn(process.env.CHROME_PATH ?? "chromium", [...flags, `--user-data-dir=${profile}`], {
    stdio: ["ignore", "ignore", "ignore", "pipe", "pipe"],
    timeout: 300_000,
    detached: true, // Its helpers then share its process group, and are killed with it.
  });
  const ended = once(chromium, "exit");
  const send = connect(chromium);

  try {
    const { targetId } = await send("Target.createTarget", { url });
    const { sessionId } = await send("Target.attachToTarget", { targetId, flatten: true });
    await steps(new Page((method, params) => send(method, params, sessionId), profile));
  } finally {
    if (chromium.kill(0)) process.kill(-chromium.pid, "SIGKILL");
    await ended;
  }
}

// Each message on the pipe is JSON, with a zero byte after it.
function connect(chromium) {
  const waiting = [];
  let unread = "";
  chromium.stdio[4].setEncoding("utf8").on("data", text => {
    const messages = (unread + text).split("\0");
    unread = messages.pop();
    for (const { id, result, error } of messages.map(it => JSON.parse(it))) {
      if (error) waiting[id].reject(new Error(error.message));
      else waiting[id]?.resolve(result);
    }
  });
  chromium.on("exit", () => waiting.forEach(it => it.reject(new Error("Chromium has ended"))));

  return (method, params, sessionId) => new Promise((resolve, reject) => {
    const id = waiting.push({ resolve, reject }) - 1;
    chromium.stdio[3].write(JSON.stringify({ id, method, params, sessionId }) + "\0");
  });
}

class Page {
  constructor(send, folder) {
    Object.assign(this, { send, folder, fileCount: 0 });
  }

  // Calls a function inside the page.
  async run(action, ...values) {
    const expression = `(${action})(...${JSON.stringify(values)})`;
    const reply = await this.send("Runtime.evaluate", { expression, awaitPromise: true, returnByValue: true });
    if (reply.exceptionDetails) throw new Error(reply.exceptionDetails.exception.description);
    return reply.result.value;
  }

  async waitFor(condition, ...values) {
    for (let tries = 0; tries < 1200; tries++) {
      // A call fails if the page is still being opened.
      if (await this.run(condition, ...values).catch(() => false)) return;
      await sleep(50);
    }
    throw new Error(`Gave up waiting for ${condition}`);
  }

  click(label) {
    return this.waitFor(label => {
      const button = [...document.querySelectorAll("button:enabled, [role=menuitem]")]
        .find(it => (it.ariaLabel ?? it.textContent.trim()) === label);
      button?.click();
      return button !== undefined;
    }, label);
  }

  edit(number) {
    return this.waitFor(label => {
      return document.querySelector(`.sheet [aria-label="${label}"]`).dispatchEvent(new MouseEvent("click", { bubbles: true }));
    }, `Edit FIG. ${number}`);
  }

  fill(label, value) {
    return this.waitFor((label, value) => {
      const field = [...document.querySelectorAll("label")].find(it => it.textContent.startsWith(label)).control;
      field.value = value;
      for (const name of ["input", "change"]) field.dispatchEvent(new Event(name, { bubbles: true }));
      return true;
    }, label, value);
  }

  tick(label) {
    return this.waitFor(label => {
      [...document.querySelectorAll("label")].find(it => it.textContent.startsWith(label)).control.click();
      return true;
    }, label);
  }

  // Chooses a file from the disk in the open dialog, and doesn't wait for it to be read.
  async choose(contents) {
    const path = join(this.folder, `chosen-${this.fileCount++}`);
    await writeFile(path, contents);
    await this.waitFor(() => document.querySelector("dialog[open] input[type=file]") !== null);
    const { result } = await this.send("Runtime.evaluate", { expression: `document.querySelector("dialog input[type=file]")` });
    await this.send("DOM.setFileInputFiles", { objectId: result.objectId, files: [path] });
  }

  // Like a person's, this key and this click wait their turn if the page is busy.
  async pressEscape() {
    const key = { key: "Escape", code: "Escape", windowsVirtualKeyCode: 27 };
    await Promise.all(["keyDown", "keyUp"].map(type => this.send("Input.dispatchKeyEvent", { type, ...key })));
  }

  async clickAt(point) {
    const click = { ...point, button: "left", clickCount: 1 };
    await Promise.all(["mousePressed", "mouseReleased"].map(type => this.send("Input.dispatchMouseEvent", { type, ...click })));
  }

  async reload() {
    await this.run(() => void (window.isStale = true));
    await this.send("Page.reload");
    await this.waitFor(() => !window.isStale && document.querySelector(".top-bar") !== null);
  }

  waitForDialogToClose() {
    return this.waitFor(() => document.querySelector("dialog[open]") === null);
  }

  // Presses a button that closes its dialog.
  async submit(button) {
    await this.click(button);
    await this.waitForDialogToClose();
  }

  async startOpening(file) {
    await this.click("Job");
    await this.click("Open a file…");
    await this.choose(file);
  }

  async openFile(file) {
    await this.startOpening(file);
    await this.waitForDialogToClose();
  }

  // Stet puts the name of the storage area before the key.
  savedJob() {
    return this.run(() => JSON.parse(Object.entries(localStorage).find(([key]) => key.endsWith("/job"))[1]));
  }

  async printToPdf() {
    const { data } = await this.send("Page.printToPDF", { preferCSSPageSize: true });
    return Buffer.from(data, "base64");
  }
}
