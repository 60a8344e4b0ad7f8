#!/usr/bin/env node
// The instructions on Match and Check are whole, and in huge dark type on a pale ground, however long
// their numbers are.
import assert from "node:assert/strict";
import { withPage } from "./browser.mjs";

// `chalk` and `words` are the smallest type that counts as huge there, in pixels. The spec gives no
// figure, so on a full-sized tablet they are six times and twice the size of the ordinary text.
const screens = [
  { width: 1024, height: 768, chalk: 120, words: 40 },
  { width: 1280, height: 800, chalk: 120, words: 40 },
  { width: 768, height: 1024, chalk: 120, words: 40 },
  { width: 1024, height: 600, chalk: 120, words: 32 },
  { width: 600, height: 960, chalk: 120, words: 32 },
  { width: 412, height: 915, chalk: 90, words: 26 },
  { width: 390, height: 800, chalk: 90, words: 26 },
];

// Each is a tank's number and its lid's.
const pairs = [[8, 8], [88, 80], [888, 800], [8888, 8000], [8888, 8], [8, 8888]];

// This runs in the page. It measures each part of the instruction, and finds its colors in a picture
// of the screen, so that whatever fades or covers it counts too.
async function measure(png) {
  const picture = await createImageBitmap(new Blob([Uint8Array.from(atob(png), (c) => c.charCodeAt(0))]));
  const canvas = new OffscreenCanvas(picture.width, picture.height).getContext("2d");
  canvas.drawImage(picture, 0, 0);

  const linear = (value) => (value <= 10 ? value / 3294.6 : ((value / 255 + 0.055) / 1.055) ** 2.4);
  function luminances(box) {
    const { data } = canvas.getImageData(box.x, box.y, box.width, box.height);
    return Float32Array.from({ length: data.length / 4 }, (_, i) =>
      0.2126 * linear(data[4 * i]) + 0.7152 * linear(data[4 * i + 1]) + 0.0722 * linear(data[4 * i + 2])).sort();
  }

  const boxOf = (element) => element.getBoundingClientRect().toJSON();
  const all = (selector) => [...document.querySelectorAll(selector)].filter((it) => it.checkVisibility());
  const frame = boxOf(document.querySelector(".instruction"));
  const shades = luminances(frame);
  return {
    frame,
    ground: shades[Math.floor(shades.length / 2)],
    footer: boxOf(document.querySelector("footer")),
    answers: all(".answers button, .choices button").map(boxOf),
    drawings: all(".instruction svg").map((element) => ({ text: "a drawing", box: boxOf(element) })),
    texts: all(".words, .chalk, .measured, .order-tag").map((element) => {
      const range = new Range();
      range.selectNodeContents(element);
      const [across, down] = [boxOf(range), boxOf(element)];
      const box = new DOMRect(across.x, down.y, across.width, down.height).toJSON();
      const inside = luminances(box);
      return {
        kind: element.className,
        text: element.textContent,
        box,
        lines: new Set([...range.getClientRects()].map((line) => line.y)).size,
        size: parseFloat(getComputedStyle(element).fontSize),
        ink: inside[Math.floor(inside.length * 0.1)],
        ground: inside[Math.floor(inside.length * 0.7)],
      };
    }),
  };
}

const overlap = (a, b) =>
  Math.min(a.right, b.right) - Math.max(a.left, b.left) > 0.5 && Math.min(a.bottom, b.bottom) - Math.max(a.top, b.top) > 0.5;
const isInside = (a, b) =>
  a.left >= b.left - 0.5 && a.right <= b.right + 0.5 && a.top >= b.top - 0.5 && a.bottom <= b.bottom + 0.5;

function* faults({ frame, ground, footer, answers, drawings, texts }, screen, buttons) {
  const inSight = { left: 0, top: 0, right: screen.width, bottom: Math.min(footer.top, screen.height) };
  if (![frame, ...answers].every((box) => isInside(box, inSight))) yield "he has to scroll";
  if (answers.length !== buttons.count) yield "an answer is missing";
  if (answers.some((box) => box.height < buttons.height || box.width < buttons.width)) yield "an answer is too small";
  if (ground < 0.8) yield "the ground isn't pale";

  for (const { kind, text, lines, size, ink, ground } of texts) {
    if (lines !== 1) yield `"${text}" is on ${lines} lines`;
    if (kind in screen && size < screen[kind]) yield `"${text}" is only ${size}px`;
    if (ink > (kind === "measured" ? 0.1 : 0.03)) yield `"${text}" isn't dark`;
    if (ground < 0.8) yield `"${text}" isn't on a pale ground`;
  }

  const parts = [...texts, ...drawings];
  for (const [i, { text, box }] of parts.entries()) {
    if (!isInside(box, frame)) yield `"${text}" spills out`;
    for (const other of parts.slice(0, i)) if (overlap(box, other.box)) yield `"${text}" overlaps "${other.text}"`;
  }
}

// Returns what's wrong with the instruction that's showing, on each screen.
async function inspect(page, texts, buttons) {
  const found = [];
  await page.sees(texts[0]);
  for (const screen of screens) {
    for (const scheme of ["light", "dark"]) {
      const { width, height } = screen;
      await page.send("Emulation.setDeviceMetricsOverride", { width, height, deviceScaleFactor: 1, mobile: false });
      await page.send("Emulation.setEmulatedMedia", { features: [{ name: "prefers-color-scheme", value: scheme }] });
      const seen = await page.run(measure, (await page.send("Page.captureScreenshot")).data);
      assert.deepEqual(seen.texts.map((part) => part.text), texts);
      for (const fault of faults(seen, screen, buttons)) found.push(`${width}×${height}, ${scheme}, ${texts}: ${fault}`);
    }
  }

  return found;
}

await withPage(async (page) => {
  const found = [];
  for (const [tank, lid] of pairs) {
    await page.press("New yard");
    await page.press("Start an empty yard");
    await page.enter("Tank", "Green", [[tank, "1888.8"]]);
    await page.enter("Lid", "Green", [[lid, "1888.0"]]);
    await page.press("Match");
    const toMatch = ["Put green lid", `${lid}`, "1888.0 mm", "on green tank", `${tank}`, "1888.8 mm"];
    found.push(...await inspect(page, toMatch, { count: 2, width: 160, height: 88 }));

    // The words for an order go under the tank's number, so they're tried with the tallest and the widest.
    if (tank === 8 && lid === 8 || tank === 8888 && lid === 8000) {
      await page.putOnOrder(tank);
      await page.press("Match");
      found.push(...await inspect(page, [...toMatch, "On order"], { count: 2, width: 160, height: 88 }));
    }

    await page.press("Set tank aside");
    await page.press("Go to Check");
    const toCheck = ["Measure green tank", `${tank}`, "Entered as 1888.8 mm."];
    found.push(...await inspect(page, toCheck, { count: 3, width: 88, height: 52 }));
  }

  assert(found.length === 0, found.join("\n"));
});
