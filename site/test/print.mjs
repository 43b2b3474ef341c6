#!/usr/bin/env node
// Prints the built page to PDF on each paper, and measures that against the set that was checked.
// A page test can't, since it doesn't see the size of a printed page or its margins.
import assert from "node:assert/strict";
import { readFileSync } from "node:fs";
import { withPage } from "./tools/browser.mjs";
import { jobFile } from "./tools/jobs.mjs";
import { readPages } from "./tools/pdf.mjs";
import { disc, png } from "./tools/png.mjs";

const papers = { a4: { width: 210, height: 297 }, letter: { width: 215.9, height: 279.4 } };
const notice = "No artwork";

// Every figure gets artwork but FIG. 5, which only has a sketch. Nothing is locked.
async function openJob(page) {
  const text = readFileSync(new URL("../src/golden/hinge.json", import.meta.url));
  const { job } = JSON.parse(text, (key, value) => (key === "is_locked" ? false : value));
  await page.openFile(jobFile(job, [png(disc(3, 2))], figure => (figure.id === 5 ? null : 0)));
  await page.waitFor(() => document.querySelectorAll(".sheet image").length === 5);
}

async function chooseLetter(page) {
  await page.click("Limits");
  await page.fill("Paper", "letter");
  await page.fill("Top margin (mm)", "12.7"); // FIG. 1 is too tall otherwise.
  await page.click("Apply and redo");
  await page.waitFor(() => document.querySelector(".on-letter") !== null);
}

async function expectTruePrint(page, paper) {
  const { brief, sheets } = (await page.savedJob()).set;
  const printed = readPages(await page.printToPdf());
  assert.equal(printed.length, sheets.length, "each sheet is one page");

  for (const [index, { placements, is_sideways }] of sheets.entries()) {
    const { pictures, texts, shapes } = printed[index];
    const [name, turn] = [`${paper} sheet ${index + 1}`, is_sideways ? 90 : 0];

    // Chromium rounds the size of a page to whole points.
    expectNear(name, printed[index], papers[paper], 0.2);

    const outlines = placements.filter(it => it.figure.artwork).map(it => it.outline);
    assert.equal(pictures.length, outlines.length, `the count of pictures on ${name}`);
    outlines.forEach((outline, at) => expectNear(`artwork on ${name}`, pictures[at], { ...outline, turn }));

    // Nothing else is written, and the only shapes are the paper and the dashed outlines.
    const labels = placements.flatMap(it => (it.figure.artwork ? [captionOf(it)] : [notice, captionOf(it)]));
    assert.deepEqual(texts.map(it => it.text), [`${index + 1}/${sheets.length}`, ...labels]);
    assert.equal(shapes, 1 + placements.length - outlines.length, `the count of shapes on ${name}`);

    const words = texts.filter(it => it.text !== notice);
    placements.forEach((placed, at) => {
      expectNear(`${captionOf(placed)} on ${name}`, words[at + 1], { ...baseline(placed.caption, is_sideways), turn });
    });

    for (const word of words) expectHeight(word, brief.office.format.caption_height);
  }
}

// This goes by the font that the browser really used.
function expectHeight(text, capitals) {
  expectNear(`"${text.text}"`, text, { capitals }, 0.01);
}

function captionOf({ figure: { number } }) {
  return `FIG. ${number.whole}${number.letter ? String.fromCharCode(64 + number.letter) : ""}`;
}

// Where a caption starts. Its round letters dip 3% below the line.
function baseline({ left, top, width, height }, isSideways) {
  return isSideways ? { x: left + width * 0.97, y: top + height } : { x: left, y: top + height * 0.97 };
}

function expectNear(what, found, expected, tolerance = 0.05) {
  for (const [measure, value] of Object.entries(expected)) {
    assert(Math.abs(found[measure] - value) <= tolerance, `${what}: ${measure} is ${found[measure]}, not ${value}`);
  }
}

await withPage(process.env.SITE, async page => {
  await openJob(page);
  await expectTruePrint(page, "a4");
  await chooseLetter(page);
  await expectTruePrint(page, "letter");

  // The browser's own Print command works while a dialog is open.
  await page.click("Enlarge sheet 2");
  await page.waitFor(() => document.querySelector("dialog[open] .paper") !== null);
  await expectTruePrint(page, "letter");
});

// The sample has every kind of sketch but the plain one, on upright and sideways sheets.
await withPage(process.env.SITE, async page => {
  await page.click("Add figure");
  await page.fill("Stand-in sketch", "blank");
  for (const side of ["Width", "Height"]) await page.fill(side, "80");
  await page.click("Insert and redo the rest");
  await page.waitFor(() => document.querySelectorAll(".sheet .sketch").length === 31);
  await expectTruePrint(page, "a4");

  await page.run(() => Object.assign(window, { prints: 0, print: () => window.prints++ }) && null);
  for (const answer of ["Cancel", "Print anyway"]) {
    await page.click("Print");
    await page.waitFor(() => document.querySelector("dialog[open]") !== null);
    assert.equal(await page.run(() => window.prints), 0, "nothing is printed before a yes");
    await page.submit(answer);
  }
  await page.waitFor(() => window.prints === 1);

  // A dialog has its own copy of a sketch.
  await page.click("Enlarge sheet 1");
  await page.waitFor(() => document.querySelector("dialog[open] .sketch") !== null);
  await expectTruePrint(page, "a4");
});

// An amended sheet prints with its new captions, and without its mark.
await withPage(process.env.SITE, async page => {
  for (let number = 1; number <= 12; number++) await page.click(`Lock sheet ${number}`);
  await page.click("Add figure");
  for (const [field, value] of [["Number", "1"], ["Width", "80"], ["Height", "80"]]) await page.fill(field, value);
  await page.tick("Renumber from");
  await page.click("Amend the approved sheets");
  await page.waitFor(() => document.querySelectorAll(".sheet .approval").length === 12);
  await expectTruePrint(page, "a4");
});
