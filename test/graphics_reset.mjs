#!/usr/bin/env node
// Ends Chromium's graphics process, which wipes the page's canvases, and sees that they come back.
import assert from "node:assert/strict";
import { firstGame, withTab } from "./support/chromium.mjs";

// A canvas's picture is read from a copy, since Chromium stops using its graphics process for one
// that's read directly.
function watchCanvases() {
  window.restorations = 0;
  addEventListener("contextrestored", () => window.restorations++, { capture: true });
  window.pictureOf = (canvas) => {
    const { width, height } = canvas;
    const pen = new OffscreenCanvas(width, height).getContext("2d", { willReadFrequently: true });
    pen.drawImage(canvas, 0, 0);
    const pixels = new Uint32Array(pen.getImageData(0, 0, width, height).data.buffer);
    return pixels.reduce((hash, pixel) => (Math.imul(hash, 31) + pixel) | 0, 0);
  };
}

const nextPaint = () => new Promise((done) => requestAnimationFrame(() => setTimeout(done, 200)));

async function look(tab) {
  await tab.run(nextPaint);
  return tab.run(() => [...document.querySelectorAll("canvas")].map(pictureOf));
}

async function reset(tab) {
  await tab.run(() => (window.restorations = 0));
  await tab.send("Browser.crashGpuProcess");
  await tab.until(() => restorations >= document.querySelectorAll("canvas").length);
}

async function expectAllToComeBack(tab) {
  const before = await look(tab);
  assert.ok(before.length > 0 && !before.includes(0), "a canvas was blank to begin with");
  await reset(tab);
  assert.deepEqual(await look(tab), before);
}

// Each game has a browser of its own, since Chromium gives up after too many crashes.
const withGame = (swirls, steps) =>
  withTab(async (tab) => {
    const features = [{ name: "prefers-reduced-motion", value: "reduce" }];
    await tab.send("Emulation.setEmulatedMedia", { features });
    await tab.beforeEachPage(watchCanvases);
    await tab.openPan(8);
    for (const word of swirls) await tab.swirl(word);
    await steps(tab);
  });

// After the weighing, twice.
await withGame(firstGame, async (tab) => {
  await expectAllToComeBack(tab);
  await expectAllToComeBack(tab);
});

// In play, and then with a word that's typed while the graphics are gone.
await withGame(["introduces"], async (tab) => {
  await expectAllToComeBack(tab);

  await tab.send("Input.insertText", { text: "coral" });
  const withDraft = await look(tab);
  await tab.run(() => {
    document.execCommand("selectAll");
    document.execCommand("delete");
    const type = () => document.execCommand("insertText", false, "coral");
    document.getElementById("pan").addEventListener("contextlost", type);
  });
  await reset(tab);
  assert.deepEqual(await look(tab), withDraft);
});

// During a replay, whose waits are made endless so that its next step can't be what paints the pan.
await withGame(firstGame, async (tab) => {
  await tab.run(() => {
    const { setTimeout } = window;
    window.setTimeout = (run, ms, ...rest) => setTimeout(run, ms > 1000 ? 1e9 : ms, ...rest);
  });
  await tab.click("Watch Pete pan");
  await tab.until(() => document.getElementById("pan").ariaDescription.startsWith("PETE'S"));
  await expectAllToComeBack(tab);
});
