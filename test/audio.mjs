#!/usr/bin/env node
// Has the browser stop the page's audio, and checks what the next swirl does.
import assert from "node:assert/strict";
import { withTab } from "./support/chromium.mjs";

// The page's latest context is `audio`, and `swirlsSounded` counts the water that it has started.
function listen() {
  window.swirlsSounded = 0;
  window.AudioContext = class extends AudioContext {
    constructor(...options) {
      super(...options);
      window.audio = this;
    }
  };

  const { start } = AudioBufferSourceNode.prototype;
  AudioBufferSourceNode.prototype.start = function (...when) {
    window.swirlsSounded++;
    start.apply(this, when);
  };
}

await withTab(async (tab) => {
  await tab.beforeEachPage(listen);

  async function swirlAloud() {
    const before = await tab.run(() => swirlsSounded);
    await tab.swirl("noon");
    await tab.until((count) => audio.state === "running" && swirlsSounded === count, before + 1);
  }

  await tab.openPan(8);
  await swirlAloud();
  await tab.run(() => audio.suspend());
  await swirlAloud();

  await tab.click("Turn sound off");
  await tab.run(() => audio.suspend());
  await tab.swirl("noon");
  await tab.run(() => new Promise((resolve) => setTimeout(resolve, 500)));
  assert.deepEqual(await tab.run(() => [audio.state, swirlsSounded]), ["suspended", 2]);
  await tab.click("Turn sound on");
});
