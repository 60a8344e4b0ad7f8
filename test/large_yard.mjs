#!/usr/bin/env node
// However large the yard, the steps for Undo don't crowd his answers out of the browser's storage.
import { withPage } from "./browser.mjs";

// This runs in the page. It saves a yard that would take too long to key in, with every tank on order
// and 45 steps to undo.
function saveYard(count) {
  const colors = ["black", "green", "blue", "beige"];
  const pieces = (smallest) =>
    Array.from({ length: count }, (_, i) => ({ n: i + 1, c: colors[i % 4], s: smallest + i }));
  const [tanks, lids] = [pieces(101.5), pieces(100.5)];
  const stock = { tanks, lids, clearance: { tightest: 0.5, loosest: 2.5 } };
  const yard = { stock, suggested: tanks.map((tank, i) => ({ tank, lid: lids[i] })) };

  const key = Object.keys(localStorage).find((key) => key.endsWith("/yard"));
  const [step] = JSON.parse(localStorage[key]).steps;
  const ordered = { ...yard, stock: { ...stock, on_order: tanks.map((tank) => tank.n) } };
  localStorage[key] = JSON.stringify({ yard: ordered, steps: Array(45).fill({ ...step, before: yard }) });
}

await withPage(async (page) => {
  await page.press("Try the sample yard");
  await page.run(saveYard, 800);
  await page.open();
  await page.sees("0 of 800 fitted");

  for (const fitted of [1, 2, 3]) {
    // The answers ignore a press that comes too soon. This waits by the page's clock.
    await page.run(() => new Promise((resolve) => setTimeout(resolve, 1000)));
    await page.press("Fits");
    await page.sees(`${fitted} of 800 fitted`);
  }

  await page.open();
  await page.sees("3 of 800 fitted");
  await page.press("Undo");
  await page.sees("2 of 800 fitted");

  await page.press("Set tank aside");
  await page.sees("2 of 799 fitted");
  await page.open();
  await page.press("Check");
  await page.sees("Measure blue tank 3");
  await page.press("Same size");
  await page.press("Go to Match");
  await page.sees("2 of 800 fitted");

  for (const label of ["Tanks", "Change tank 800", "On order", "Close"]) await page.press(label);
  await page.open();
  await page.sees("Took the mark off tank 800.");
});
