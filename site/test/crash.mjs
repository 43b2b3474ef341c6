#!/usr/bin/env node
// Kills the browser just after some work, as a crash or a flat battery would, and looks for the work.
import { setTimeout as sleep } from "node:timers/promises";
import { withDevice } from "./tools/browser.mjs";

const hasLocked = count => document.querySelectorAll(".sheet.locked").length === count;

await withDevice(process.env.SITE, async visit => {
  for (const sheet of [1, 2]) {
    await visit(async page => {
      await page.waitFor(hasLocked, sheet - 1);
      await page.click(`Lock sheet ${sheet}`);
      await page.waitFor(hasLocked, sheet);

      // Left to itself, Chromium takes from five seconds to a minute to write that to disk.
      await sleep(3000);
    });
  }

  await visit(page => page.waitFor(hasLocked, 2));
});
