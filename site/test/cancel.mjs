#!/usr/bin/env node
// Cancels work that takes time, and sees that the job stays as it was. A page test can't, since its
// steps wait for a file to be read.
import assert from "node:assert/strict";
import { randomFillSync } from "node:crypto";
import { setTimeout as sleep } from "node:timers/promises";
import { withPage } from "./tools/browser.mjs";
import { jobFile, pasteJob } from "./tools/jobs.mjs";
import { png } from "./tools/png.mjs";

const noise = (across, down) => png({ across, down, fill: row => randomFillSync(row) });
const hasFigures = count => document.querySelectorAll(".sheet .figure").length === count;

// A file of 60 MB, at its real speed.
await withPage(process.env.SITE, async page => {
  const large = jobFile(await pasteJob(page, 30, "150, 100, 4"), Array.from({ length: 30 }, () => noise(1500, 1000)));
  const small = jobFile(await pasteJob(page, 2, "150, 100, 4"));

  const started = Date.now();
  await page.startOpening(large);
  await page.waitFor(hasFigures, 30);
  const ample = 1.5 * (Date.now() - started);

  await pasteJob(page, 6, "170, 115, 4");
  await page.click("Lock sheet 1");
  const six = await page.savedJob();
  const shown = [];
  for (const cancel of [() => page.click("Cancel"), () => page.pressEscape()]) {
    await page.startOpening(large);
    await sleep(1000);
    shown.push(await page.run(() => document.querySelector("dialog[open]").innerText));
    await cancel();
    await page.waitForDialogToClose();
  }

  await page.click("Add figure");
  await page.fill("Width", "80");
  await sleep(ample);
  assert.equal(await page.run(() => document.querySelector("dialog[open] [inputmode=decimal]")?.value), "80");
  assert.deepEqual(await page.savedJob(), six);
  for (const text of shown) assert.match(text, /Reading/);

  await page.click("Cancel");
  await page.click("Undo");
  await page.waitFor(() => document.querySelector(".sheet.locked") === null);
  await page.click("Redo");
  await page.reload();
  assert.deepEqual(await page.savedJob(), six);

  await page.startOpening(large);
  await sleep(1000);
  await page.click("Cancel");
  await page.openFile(small);
  await sleep(ample);
  assert(await page.run(hasFigures, 2), "the small file's job is open");
});
