#!/usr/bin/env node
// The promises are about rectangles. This finds the ink that's really drawn for each figure and its
// caption, and holds that to the margins and the gap. Lengths are in tenths of a millimetre.
import assert from "node:assert/strict";
import { withPage } from "./tools/browser.mjs";
import { jobFile, pasteList, withFigures } from "./tools/jobs.mjs";

const margins = { left: 250, top: 250, right: 1950, bottom: 2870 };
const gap = 80;
const kinds = ["blank", "perspective", "mechanism", "section", "exploded", "flowchart", "diagram", "graph"];

// Every sheet is as full as it can be. The first two have a caption with each letter, and on the
// last two a Q is at the foot, upright and sideways.
const letters = [..."ABCDEFGHIJKLMNOPQRSTUVWXYZ"].map(letter => `1${letter}`);
const fullSheets = [
  ...[...letters, "2", "3", "10", "100"].map(number => `${number}, 51.3, 36.4, 3.2`),
  "101, 30, 246, 3.2", "101Q, 132, 244.5, 3.2", "102Q, 254, 160.5, 3.2",
];

// Each figure gets some sketch, and one that's narrow names artwork that isn't there.
async function makeJob(page, captionHeight, lines) {
  await page.openFile(jobFile({}));
  await page.click("Limits");
  await page.fill("Caption height", captionHeight);
  await page.submit("Apply and redo");
  const job = withFigures(await pasteList(page, lines), ({ id, width }) => ({
    kind: kinds[id % kinds.length],
    artwork: width <= 30 ? { digest: "lost", across: 1, down: 1 } : null,
  }));
  await page.openFile(jobFile(job));
}

// Shows just one part of one sheet, at ten pixels to the millimetre. Returns roughly where it is.
function isolate(sheetIndex, partIndex, font) {
  const sheets = [...document.querySelectorAll(".sheet")];
  sheets.forEach((it, at) => (it.style.display = at === sheetIndex ? "" : "none"));
  const paper = sheets[sheetIndex].querySelector(".paper");
  Object.assign(paper.style, { width: "2100px", height: "2970px", fontFamily: font });
  const parts = [...paper.querySelectorAll(".heading, .figure")];
  parts.forEach((it, at) => (it.style.visibility = at === partIndex ? "" : "hidden"));
  const { left, top, width, height } = parts[partIndex].getBoundingClientRect();
  const [x, y] = [left, top].map(it => Math.floor(it) - 20);
  return { x, y, width: Math.ceil(width) + 40, height: Math.ceil(height) + 40, scale: 1 };
}

async function boxRoundInk(png, { x, y, width, height }) {
  const pen = new OffscreenCanvas(width, height).getContext("2d");
  pen.drawImage(await createImageBitmap(new Blob([Uint8Array.from(atob(png), it => it.charCodeAt(0))])), 0, 0);
  const { data } = pen.getImageData(0, 0, width, height);
  let [left, top, right, bottom] = [width, height, 0, 0];
  for (let at = 0; at < width * height; at++) {
    if (data[at * 4] > 220) continue;
    const [column, row] = [at % width, Math.floor(at / width)];
    [left, top, right, bottom] = [Math.min(left, column), Math.min(top, row), Math.max(right, column + 1), row + 1];
  }

  return { left: x + left, top: y + top, right: x + right, bottom: y + bottom };
}

const spaceBetween = (a, b) => Math.max(a.left - b.right, b.left - a.right, a.top - b.bottom, b.top - a.bottom);

async function findStrayInk(page, font) {
  const faults = [];
  for (const [index, { placements }] of (await page.savedJob()).set.sheets.entries()) {
    const numbers = placements.map(({ figure: { number } }) => `FIG. ${number.whole}, letter ${number.letter}`);
    const boxes = [];
    for (const [part, name] of [`the number of sheet ${index + 1}`, ...numbers].entries()) {
      const clip = await page.run(isolate, index, part, font);
      const { data } = await page.send("Page.captureScreenshot", { clip });
      const box = await page.run(boxRoundInk, data, clip);
      assert(box.left < box.right, `${name} isn't drawn`);

      const trespass = Math.max(
        margins.left - box.left, margins.top - box.top, box.right - margins.right, box.bottom - margins.bottom,
        ...boxes.map((other, at) => (at === 0 ? 1 : gap) - spaceBetween(box, other)),
      );
      if (trespass > 0) faults.push(`${name} is ${trespass / 10} mm out, in ${font || "the page's font"}`);
      boxes.push(box);
    }
  }

  return faults;
}

for (const [captionHeight, lines] of [["5", fullSheets], ["30", ["1, 170, 196, 3.2", "1J, 170, 187, 3.2"]]]) {
  await withPage(process.env.SITE, async page => {
    await makeJob(page, captionHeight, lines);
    await page.send("Emulation.setEmulatedMedia", { media: "print" });
    await page.send("Emulation.setDeviceMetricsOverride", { width: 2200, height: 3000, deviceScaleFactor: 1, mobile: false });

    // The second is what Linux falls back on if it has nothing like Arial.
    assert.deepEqual([...(await findStrayInk(page, "")), ...(await findStrayInk(page, "DejaVu Sans"))], []);
  });
}
