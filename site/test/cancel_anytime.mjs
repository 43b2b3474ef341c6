#!/usr/bin/env node
// Cancels each dialog that reads a file, at any stage of that and in every way. Afterwards nothing
// may change the job or the next form.
import assert from "node:assert/strict";
import { setTimeout as sleep } from "node:timers/promises";
import { withPage } from "./tools/browser.mjs";
import { jobFile, pasteJob } from "./tools/jobs.mjs";
import { png } from "./tools/png.mjs";

// Runs in the page. Reading a file then keeps it busy for a while, as a large one would.
function slowReadingDown() {
  for (const name of ["text", "arrayBuffer", "bytes"]) {
    const read = Blob.prototype[name];
    Blob.prototype[name] = async function () {
      const contents = await read.call(this);
      for (const until = performance.now() + 1500; performance.now() < until; );
      return contents;
    };
  }
}

function centreOfCancel() {
  const button = [...document.querySelectorAll("dialog[open] button")].find(it => it.textContent === "Cancel");
  button.scrollIntoView();
  const { x, y, width, height } = button.getBoundingClientRect();
  return { x: x + width / 2, y: y + height / 2 };
}

// Runs in the page. Cancels once a file has been chosen and the browser has had that many turns,
// unless the dialog has closed by then.
function cancelAfter(turns) {
  window.cancelled = new Promise(resolve => addEventListener("change", resolve, { capture: true, once: true }))
    .then(async () => {
      for (let turn = 0; turn < turns; turn++) await new Promise(resolve => setTimeout(resolve));
      const dialog = document.querySelector("dialog[open]");
      dialog?.requestClose();
      return dialog !== null;
    });
}

await withPage(process.env.SITE, async page => {
  const other = await pasteJob(page, 3, "150, 100, 4");
  const mine = await pasteJob(page, 1, "150, 100, 4");
  const pictures = [1, 2, 3].map(grey => png({ across: 150, down: 100, fill: row => row.fill(grey) }));
  const readings = {
    "a job": [["Job", "Open a file…"], jobFile(other)],
    "a job with artwork": [["Job", "Open a file…"], jobFile(other, pictures)],
    "artwork": [["Add figure"], pictures[0]],
  };

  async function show(clicks) {
    for (const label of clicks) await page.click(label);
    await page.waitFor(() => document.querySelector("dialog[open]")?.getAnimations().length === 0);
  }

  async function expectNoChange(what) {
    await page.waitForDialogToClose();
    await page.click("Add figure");
    await sleep(500);
    const width = await page.run(() => document.querySelector("dialog[open] [inputmode=decimal]")?.value);
    assert.deepEqual([width, await page.savedJob()], ["", mine], `${what} made a change after it was cancelled`);
    await page.click("Cancel");
  }

  for (const [what, [clicks, file]] of Object.entries(readings)) {
    for (const turns of [0, 2, 8, 16, 32]) {
      await show(clicks);
      await page.run(cancelAfter, turns);
      await page.choose(file);
      if (await page.run(() => window.cancelled)) await expectNoChange(what);
      else await page.click("Undo");
    }
  }

  await page.run(slowReadingDown);
  for (const [what, [clicks, file]] of Object.entries(readings)) {
    const ways = [() => page.pressEscape(), button => page.clickAt(button)];
    if (what !== "artwork") ways.push(() => page.clickAt({ x: 2, y: 2 }));
    for (const cancel of ways) {
      await show(clicks);
      const button = await page.run(centreOfCancel);
      await page.choose(file);
      await sleep(200);
      await cancel(button);
      await expectNoChange(what);
    }
  }
});
