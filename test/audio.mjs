#!/usr/bin/env node
// Has the browser stop the page's audio, and checks what the next swirl does.
import assert from "node:assert/strict";
import { withTab } from "./support/chromium.mjs";

// The page's latest context is `audio`, and `swirlsSounded` counts the water that it has started.
function listen() {
  window.swirlsSounded = 0;
  window.AudioContext = class extends AudioContext {
    constructor(...options) {
      super(...options);
      window.audio = this;
    }
  };

  const { start } = AudioBufferSourceNode.prototype;
  AudioBufferSourceNode.prototype.start = function (...when) {
    window.swirlsSounded++;
    start.apply(this, when);
  };
}

await withTab(async (tab) => {
  await tab.beforeEachPage(listen);

  async function swirlAloud() {
    const before = await tab.run(() => swirlsSounded);
    await tab.swirl("noon");
    await tab.until((count) => audio.state === "running" && swirlsSounded === count, before + 1);
  }

  await tab.openPan(8);
  await swirlAloud();
  await tab.run(() => audio.suspend());
  await swirlAloud();

  await tab.click("Turn sound off");
  await tab.run(() => audio.suspend());
  await tab.swirl("noon");
  await tab.run(() => new Promise((resolve) => setTimeout(resolve, 500)));
  assert.deepEqual(await tab.run(() => [audio.state, swirlsSounded]), ["suspended", 2]);
  await tab.click("Turn sound on");

  // Safari calls it "interrupted" during a call, and a browser may also close it for good.
  await tab.run(() => {
    const { resume } = AudioContext.prototype;
    Object.defineProperty(audio, "state", { value: "interrupted", configurable: true });
    audio.resume = () => resume.call(audio).then(() => delete audio.state);
  });
  await swirlAloud();
  await tab.run(() => audio.close());
  await swirlAloud();

  // However the browser refuses, the swirl counts, no error is shown, and its sound isn't saved up
  // to be played with the next one's.
  await tab.openPan(9);
  await swirlAloud();
  for (const refusal of ["rejects", "throws", "never answers"]) {
    await tab.run((how) => {
      audio.resume = () => {
        const error = new DOMException("The player is on a call.", "NotAllowedError");
        if (how === "throws") throw error;
        return how === "rejects" ? Promise.reject(error) : new Promise(() => {});
      };

      return audio.suspend();
    }, refusal);
    await tab.swirl("noon");
  }

  assert.equal(await tab.run(() => swirlsSounded), 1);
  const notices = () => [...document.querySelectorAll("[role=alert]")].map((it) => it.innerText);
  assert.equal((await tab.run(notices)).join(""), "");
  await tab.run(() => delete audio.resume);
  await swirlAloud();
});
