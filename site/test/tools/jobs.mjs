// Makes jobs through the page, and the files that they're saved as.
import { createHash } from "node:crypto";

// The open job has to be empty. Returns it with these figures.
export async function pasteList(page, lines) {
  await page.click("Paste a list");
  await page.fill("Number, width", lines.join("\n"));
  await page.submit("Add and arrange");
  return page.savedJob();
}

// Starts a new job, whose figures all have the same width, height and lettering.
export async function pasteJob(page, count, measurements) {
  await page.openFile(jobFile({}));
  return pasteList(page, Array.from({ length: count }, (_, at) => `${at + 1}, ${measurements}`));
}

// A job has several copies of each figure, and each gets the fields that `changesTo` returns.
export function withFigures(job, changesTo) {
  return JSON.parse(JSON.stringify(job), (_, value) => (value?.lettering && value.number ? { ...value, ...changesTo(value) } : value));
}

// `choose` gives the place among `pngs` of a figure's artwork. If there's none there, the figure is
// left as it is. Artwork has the count of pixels that's in its header.
export function jobFile(job, pngs = [], choose = figure => figure.number.whole - 1) {
  const artwork = pngs.map(png => ({
    digest: createHash("sha256").update(png).digest("hex"),
    across: png.readUInt32BE(16),
    down: png.readUInt32BE(20),
  }));
  return JSON.stringify({
    version: 1,
    job: withFigures(job, figure => ({ artwork: artwork[choose(figure)] ?? figure.artwork })),
    artwork: pngs.map(png => png.toString("base64")),
  });
}
