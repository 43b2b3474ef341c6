// Attaches artwork, and sees what the page makes of it.

// The figure form's width, height and lettering.
export const measurements = page => page.run(() => {
  return [...document.querySelectorAll("dialog [inputmode=decimal]")].map(it => it.value).join("/");
});

// The form has to be freshly opened, and the PNG of another size. Returns the reason if it's refused.
export async function attach(page, png) {
  await page.waitFor(() => document.querySelector("dialog[open] .artwork") !== null);
  const before = await measurements(page);
  await page.choose(png);
  await page.waitFor(before => {
    const now = [...document.querySelectorAll("dialog [inputmode=decimal]")].map(it => it.value).join("/");
    return now !== before || document.querySelector("dialog .danger[role=alert]") !== null;
  }, before);
  return page.run(() => document.querySelector("dialog .danger[role=alert]")?.textContent ?? null);
}

// Once the artwork has loaded, presses Print, and returns the numbers of the figures that it names.
export async function namedByPrint(page, button = "Print") {
  await page.waitFor(() => !document.querySelector(".sheets").textContent.includes("not loaded"));
  await page.run(() => void Object.assign(window, { hasPrinted: false, print: () => (window.hasPrinted = true) }));
  await page.click(button);
  await page.waitFor(() => window.hasPrinted || document.querySelector("dialog[open]") !== null);
  const question = await page.run(() => document.querySelector("dialog[open] h2")?.textContent);
  if (!question) return [];
  await page.submit("Cancel");
  return question.match(/\d+/g).map(Number);
}
