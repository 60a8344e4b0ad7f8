#!/usr/bin/env node
// Once the page has loaded, it opens with no server, still has his yard, and saves his answers.
import assert from "node:assert/strict";
import { withPage } from "./browser.mjs";

await withPage(async (page) => {
  await page.press("Try the sample yard");
  await page.sees("Put green lid 24");
  await page.until("the service worker", async () =>
    (await navigator.serviceWorker.getRegistration())?.active?.state === "activated");

  page.stopServer();
  await assert.rejects(fetch(page.url));
  await page.open();
  await page.sees("Put green lid 24");

  // The answers ignore a press in the first moment that they show. This waits by the page's clock.
  await page.run(() => new Promise((resolve) => setTimeout(resolve, 1000)));
  await page.press("Fits");
  await page.sees("Lid 24 fits tank 1.");
  await page.open();
  await page.sees("1 of 13 fitted");

  // No screen needs anything more from the server.
  for (const [screen, text] of [
    ["Tanks", "Lid 24 ✓"],
    ["Lids", "Tank 1 ✓"],
    ["Clearance", "Up to 3.0 mm 13 pairs"],
    ["Check", "Nothing is set aside"],
    ["Pairs", "13 pairs, 1 fitted"],
    ["Left over", "3 tanks need a lid"],
  ]) {
    await page.press(screen);
    await page.sees(text);
  }
});
