#!/usr/bin/env node
// Ends Chromium's graphics process, which wipes the page's canvases, and sees that they come back.
import assert from "node:assert/strict";
import { withTab } from "./support/chromium.mjs";

// A canvas's picture is read from a copy, since Chromium stops using its graphics process for one
// that's read directly.
function watchCanvases() {
  window.restorations = 0;
  addEventListener("contextrestored", () => window.restorations++, { capture: true });
  window.pictureOf = (canvas) => {
    const { width, height } = canvas;
    const pen = new OffscreenCanvas(width, height).getContext("2d", { willReadFrequently: true });
    pen.drawImage(canvas, 0, 0);
    const pixels = new Uint32Array(pen.getImageData(0, 0, width, height).data.buffer);
    return pixels.reduce((hash, pixel) => (Math.imul(hash, 31) + pixel) | 0, 0);
  };
}

const nextPaint = () => new Promise((done) => requestAnimationFrame(() => setTimeout(done, 200)));

await withTab(async (tab) => {
  const features = [{ name: "prefers-reduced-motion", value: "reduce" }];
  await tab.send("Emulation.setEmulatedMedia", { features });
  await tab.beforeEachPage(watchCanvases);
  await tab.openPan(8);
  for (const word of ["introduces", "milkshake", "warping", "noon", "noon"]) await tab.swirl(word);

  const look = () => pictureOf(document.getElementById("pan"));
  await tab.run(nextPaint);
  const before = await tab.run(look);
  assert.notEqual(before, 0);
  await tab.send("Browser.crashGpuProcess");
  await tab.until(() => restorations === 3);
  await tab.run(nextPaint);
  assert.equal(await tab.run(look), before);
});
