#!/usr/bin/env node
// Gives the page PNGs with every kind of fault, in a form and in a job's file, and looks at what's
// drawn. A figure that Print doesn't name has to have its whole drawing, in shape and turned as its
// tag says. A sound one isn't named.
import assert from "node:assert/strict";
import { attach, namedByPrint } from "./tools/artwork.mjs";
import { withPage } from "./tools/browser.mjs";
import { jobFile, pasteJob } from "./tools/jobs.mjs";
import { chunk, disc, exif, isInk, pictureData, png, tagged } from "./tools/png.mjs";

const picture = disc(300, 200);
const data = pictureData(picture);

const sound = [
  { name: "plain", file: png(picture) },
  { name: "with a comment", file: png({ ...picture, before: [chunk("tEXt", "Title\0Disc")] }) },
  { name: "in two parts", file: png({ ...picture, data: data.subarray(0, 99), after: [chunk("IDAT", data.subarray(99))] }) },
  { name: "on a clear ground", file: png({ ...picture, before: [chunk("tRNS", [0, 255])] }) },
];

// For each orientation, where a point of the drawing is in the file's picture.
const sources = {
  1: (x, y) => [x, y], 2: (x, y) => [1 - x, y], 3: (x, y) => [1 - x, 1 - y], 4: (x, y) => [x, 1 - y],
  5: (x, y) => [y, x], 6: (x, y) => [y, 1 - x], 7: (x, y) => [1 - y, 1 - x], 8: (x, y) => [1 - y, x],
};

for (let orientation = 1; orientation <= 8; orientation++) {
  sound.push({ name: `tagged ${orientation}`, orientation, file: tagged(picture, orientation) });
}

sound.push(
  { name: "tagged 6, low bytes first", orientation: 6, file: png({ ...picture, before: [chunk("eXIf", exif(6, { order: "II" }))] }) },
  { name: "with other tags", file: tagged(picture, null) },
  { name: "tagged 1 after its data", file: png({ ...picture, after: [chunk("eXIf", exif(1))] }) },
);

// Their checksums are right, unless the name says otherwise.
const faulty = Object.entries({
  "with no data": { data: [] },
  "with half its rows": { data: pictureData({ ...picture, down: 100 }) },
  "with a gap in its data": { data: data.subarray(0, 99), after: [chunk("tEXt", "a\0b"), chunk("IDAT", data.subarray(99))] },
  "with an unknown chunk that it needs": { before: [chunk("ABCD")] },
  "with no palette": { colour: 3 },
  "of an unknown depth": { depth: 3, data },
  "all white": { fill: () => {} },
  "drawn in clear ink": { before: [chunk("tRNS", [0, 0])] },
}).map(([name, fault]) => ({ name, file: png({ ...picture, ...fault }) }));

for (let at = 2; at < data.length - 8; at += Math.floor(data.length / 6)) {
  faulty.push(
    { name: `cut at ${at}`, file: png({ ...picture, data: data.subarray(0, at) }) },
    { name: `zeroed at ${at}`, file: png({ ...picture, data: Buffer.from(data).fill(0, at, at + 8) }) },
    { name: `flipped at ${at}`, file: png({ ...picture, data: data.map((byte, place) => (place === at ? byte ^ 16 : byte)) }) },
    { name: `zeroed at ${at}, under its old checksum`, file: png(picture).fill(0, 62 + at, 70 + at) },
  );
}

// A half turn doesn't show in the picture's size.
for (const orientation of [3, 6]) {
  const tag = chunk("eXIf", exif(orientation));
  for (const [how, chunks] of Object.entries({
    "after its data": { after: [tag] },
    "after a tag of 1": { before: [chunk("eXIf", exif(1)), tag] },
    "as a long number": { before: [chunk("eXIf", exif(orientation, { type: 4 }))] },
    "as in a JPEG": { before: [chunk("eXIf", "Exif\0\0", exif(orientation))] },
    "and cut short": { before: [chunk("eXIf", exif(orientation).subarray(0, -6))] },
    "under a wrong checksum": { before: [Buffer.from(tag).fill(0, tag.length - 4)] },
  })) {
    faulty.push({ name: `tagged ${orientation} ${how}`, orientation, file: png({ ...picture, ...chunks }) });
  }
}

// Runs in the page. Enlarges the sheets, and returns where a figure's outline then is.
function outlineOf(number) {
  document.querySelector(".sheets").style.display = "block";
  for (const paper of document.querySelectorAll(".sheet .paper")) Object.assign(paper.style, { width: "1050px", height: "1485px" });
  const outline = document.querySelector(`.sheet [aria-label="Edit FIG. ${number}"]`);
  outline.scrollIntoView({ block: "center" });
  const { x, y, width, height } = outline.getBoundingClientRect();
  return { x: x + scrollX, y: y + scrollY, width, height, scale: 1 };
}

// Runs in the page.
async function darkPixels(png) {
  const bitmap = await createImageBitmap(new Blob([Uint8Array.from(atob(png), it => it.charCodeAt(0))]));
  const { width, height } = bitmap, pen = new OffscreenCanvas(width, height).getContext("2d");
  pen.drawImage(bitmap, 0, 0);
  return { width, height, dark: pen.getImageData(0, 0, width, height).data.filter((_, at) => at % 4 === 0).map(red => red < 128).join("") };
}

// Pixels within two of an edge may go either way.
async function isDrawnTruly(page, number, orientation = 1) {
  const { data } = await page.send("Page.captureScreenshot", { clip: await page.run(outlineOf, number) });
  const { width, height, dark } = await page.run(darkPixels, data);
  if (Math.abs((orientation < 5 ? width / height : height / width) - 1.5) > 0.03) return false;
  for (let y = 3; y < height - 3; y++) {
    for (let x = 3; x < width - 3; x++) {
      const around = [[-2, -2], [-2, 3], [3, -2], [3, 3]].map(([dx, dy]) => isInk(...sources[orientation]((x + dx) / width, (y + dy) / height)));
      if (!around.includes(dark[y * width + x] === "1")) return false;
    }
  }

  return true;
}

// `cases` are the job's figures, in order.
async function findFaults(page, cases, isSound) {
  const named = await namedByPrint(page), faults = [];
  for (const [at, it] of cases.entries()) {
    if (named.includes(at + 1)) {
      if (isSound(it)) faults.push(`${it.name}: named, though it's sound`);
    } else if (!(await isDrawnTruly(page, at + 1, it.orientation))) {
      faults.push(`${it.name}: not drawn truly, and not named`);
    }
  }

  return faults;
}

await withPage(process.env.SITE, async page => {
  await page.send("Emulation.setDeviceMetricsOverride", { width: 1600, height: 1000, deviceScaleFactor: 1, mobile: false });
  const cases = [...sound, ...faulty];
  await page.openFile(jobFile(await pasteJob(page, cases.length, "30, 20, 3.2"), cases.map(it => it.file)));

  // An earlier version gave each of them the unturned outline.
  const isSoundThere = it => sound.includes(it) && !(it.orientation >= 5);
  assert.deepEqual(await findFaults(page, cases, isSoundThere), [], "in a job's file");

  await page.openFile(jobFile({}));
  const accepted = [];
  for (const it of cases) {
    await page.click("Add figure");
    const reason = await attach(page, it.file);
    assert(reason === null || !sound.includes(it), `${it.name}: ${reason}`);
    if (reason === null) accepted.push(it);
    await page.fill("Lettering", "3.2");
    await page.submit(reason === null ? "Insert and redo the rest" : "Cancel");
  }

  assert.deepEqual(await findFaults(page, accepted, it => sound.includes(it)), [], "in the form");
});
