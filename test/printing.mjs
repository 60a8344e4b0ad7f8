#!/usr/bin/env node
// Print puts every leftover on paper with its rescue size, however many sheets that takes, and says
// which are on order.
import assert from "node:assert/strict";
import { withPage } from "./browser.mjs";

const tanks = Array.from({ length: 20 }, (_, i) => ({ number: 9980 + i, opening: 1900 + i }));

// This runs in the page, with its print styles.
function sheet() {
  const cards = [...document.querySelectorAll(".left-over li")];
  const cutsOff = (element) =>
    getComputedStyle(element).overflowY !== "visible" && element.scrollHeight > element.clientHeight;
  return {
    text: document.body.innerText.replace(/\s+/g, " ").trim(),
    isTooWide: [document.documentElement, ...cards].some((it) => it.scrollWidth > it.clientWidth),
    isCutOff: [...document.querySelectorAll(":has(.rescue)")].some(cutsOff),
    maySplitACard: cards.some((card) => getComputedStyle(card).breakInside !== "avoid"),
  };
}

await withPage(async (page) => {
  await page.enter("Tank", "White", tanks.map(({ number, opening }) => [number, `${opening}.0`]));
  await page.enter("Lid", "Blue", [[7, "450.0"]]);
  await page.enter("Tank", "Blue", [[3, "451.0"]]);
  await page.press("Match");
  await page.press("Set tank aside");
  await page.press("Left over");

  // Nobody is there to answer the browser's own dialog.
  await page.run(() => void (window.print = () => (window.wasPrinted = true)));
  await page.press("Print");
  await page.until("the print dialog", () => window.wasPrinted);

  // The PDF's outline lists the headings that reached the paper, which is A4.
  const { data } = await page.send("Page.printToPDF", {
    paperWidth: 8.27,
    paperHeight: 11.69,
    generateDocumentOutline: true,
  });
  const pdf = Buffer.from(data, "base64").toString("latin1");
  const printed = [...pdf.matchAll(/\/Title \(Tank (\d+)\)/g)].map((match) => Number(match[1]));
  assert.deepEqual(printed.sort(), tanks.map((tank) => tank.number));
  assert(pdf.includes("/Title (1 spare lid)"), "the spare lids follow");
  assert(pdf.includes("/Title (1 piece is set aside)"), "the pieces that are aside come last");
  assert(pdf.match(/\/Type \/Page\b/g).length > 1, "this many tanks need several sheets");

  // This is the width of A4, less its margins.
  await page.send("Emulation.setDeviceMetricsOverride", { width: 718, height: 1047, deviceScaleFactor: 1, mobile: false });
  await page.send("Emulation.setEmulatedMedia", { media: "print" });
  const cards = tanks.map(({ number, opening }, i) =>
    `Tank ${number} Opening ${opening}.0 mm Needs a white lid of ${opening - 3}.0–${opening - 1}.5 mm ` +
    (i > 0 ? `Under ${opening - 2}.6 mm, it may go to another tank. ` : "") +
    "There's no spare white lid.");
  assert.deepEqual(await page.run(sheet), {
    text: `20 tanks need a lid ${cards.join(" ")} 1 spare lid Lid 7 blue, 450.0 mm 1 piece is set aside Tank 3 blue, 451.0 mm`,
    isTooWide: false,
    isCutOff: false,
    maySplitACard: false,
  });

  await page.send("Emulation.setEmulatedMedia", { media: "screen" });
  await page.press("New yard");
  await page.press("Open the sample yard");
  await page.putOnOrder(11);
  await page.press("Left over");
  await page.sees("3 tanks need a lid");
  await page.send("Emulation.setEmulatedMedia", { media: "print" });
  const { text } = await page.run(sheet);
  assert.deepEqual(text.match(/Tank \d+|on order/gi), ["Tank 11", "On order", "Tank 6", "Tank 15"]);
});
