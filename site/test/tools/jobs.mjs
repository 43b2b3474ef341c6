// Makes jobs through the page, and the files that they're saved as.
import { createHash } from "node:crypto";

export async function pasteJob(page, count, measurements) {
  await page.openFile(jobFile({}));
  await page.click("Paste a list");
  await page.fill("Number, width", Array.from({ length: count }, (_, at) => `${at + 1}, ${measurements}`).join("\n"));
  await page.click("Add and arrange");
  await page.waitFor(() => document.querySelector("dialog[open]") === null);
  return page.savedJob();
}

// The first figures get these PNGs, with the count of pixels that each has in its header.
export function jobFile(job, pngs = []) {
  const artwork = pngs.map(png => ({
    digest: createHash("sha256").update(png).digest("hex"),
    across: png.readUInt32BE(16),
    down: png.readUInt32BE(20),
  }));
  return JSON.stringify({ version: 1, job, artwork: pngs.map(png => png.toString("base64")) }, (_, value) => {
    return value?.lettering && value.number ? { ...value, artwork: artwork[value.number.whole - 1] ?? null } : value;
  });
}
