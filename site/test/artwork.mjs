#!/usr/bin/env node
// Attaches and prints PNGs that are damaged, very large or tagged to be turned, at their real sizes.
import assert from "node:assert/strict";
import { attach, measurements, namedByPrint } from "./tools/artwork.mjs";
import { withPage } from "./tools/browser.mjs";
import { jobFile, pasteJob } from "./tools/jobs.mjs";
import { readPages } from "./tools/pdf.mjs";
import { barred, circle, png, tagged } from "./tools/png.mjs";

const damaged = png(circle).fill(0, 80, 280);

async function printedSizes(page) {
  const pictures = readPages(await page.printToPdf()).flatMap(it => it.pictures);
  return pictures.map(it => `${it.width.toFixed(1)} × ${it.height.toFixed(1)}`);
}

await withPage(process.env.SITE, async page => {
  await page.openFile(jobFile(await pasteJob(page, 1, "150, 100, 4"), [png(circle)]));
  const job = await page.savedJob();
  for (const [file, reason] of [[damaged, /damaged/], [barred(19843, 28063, 2400), /280 million pixels/]]) {
    await page.edit(1);
    assert.match((await attach(page, file)) ?? "accepted", reason);
    assert.equal(await measurements(page), "150.0/100.0/4.0");
    await page.submit("Save and redo the rest");
    assert.deepEqual(await page.savedJob(), job);
  }

  await page.edit(1);
  const saysReading = page.waitFor(() => document.querySelector("dialog .artwork").textContent.includes("Reading"));
  assert.equal(await attach(page, barred(9921, 14031, 1200)), null);
  await saysReading;
  assert.equal(await measurements(page), "210.0/297.0/");
  await page.fill("Lettering", "4");
  await page.submit("Save and redo the rest");
  assert.deepEqual(await namedByPrint(page), []);
  assert.deepEqual(await printedSizes(page), ["168.0 × 237.6"]);
});

// The circle is half of the picture's long side and three quarters of its short one, so it's 60 mm
// each way if the long side prints at 120 mm and the short at 80.
await withPage(process.env.SITE, async page => {
  for (const [file, width, height, turn] of [
    [tagged(circle, 6), 80, 120, -90],
    [tagged(circle, 8), 80, 120, 90],
    [tagged(circle, 1), 120, 80, 0],
    [png(circle), 120, 80, 0],
  ]) {
    await page.openFile(jobFile({}));
    await page.click("Add figure");
    assert.equal(await attach(page, file), null);
    assert.equal(await measurements(page), `${width}.0/${height}.0/`);
    await page.fill("Lettering", "3.2");
    await page.submit("Insert and redo the rest");
    assert.deepEqual(await namedByPrint(page), []);
    assert.deepEqual(await printedSizes(page), [`${width}.0 × ${height}.0`]);
    assert.equal(Math.round(readPages(await page.printToPdf())[0].pictures[0].turn) + 0, turn);
  }
});

// A job from before such artwork was refused.
await withPage(process.env.SITE, async page => {
  await pasteJob(page, 3, "120, 80, 3.2");
  const count = (await page.savedJob()).set.sheets.length;
  for (let number = 1; number <= count; number++) await page.click(`Lock sheet ${number}`);
  const file = jobFile(await page.savedJob(), [damaged, tagged(circle, 6), png(circle)]);
  await page.openFile(file);
  for (const _ of ["opened", "reloaded"]) {
    assert.deepEqual(await page.savedJob(), JSON.parse(file).job);
    assert.deepEqual(await namedByPrint(page), [1, 2]);
    await page.reload();
  }

  // Attaching the same file again mends FIG. 2.
  await page.edit(2);
  await attach(page, tagged(circle, 6));
  await page.fill("Lettering", "3.2");
  await page.submit("Amend the approved sheets");
  assert.deepEqual(await namedByPrint(page), [1]);
});
