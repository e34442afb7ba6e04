#!/usr/bin/env node
// Types on a phone in ways that a page test can't. Its fingers land one at a time, and one that has
// moved repeats its last move after it has lifted.
import assert from "node:assert/strict";
import { withTab } from "./support/chromium.mjs";

await withTab(async (tab) => {
  const phone = { width: 375, height: 812, deviceScaleFactor: 1, mobile: true };
  await tab.send("Emulation.setDeviceMetricsOverride", phone);
  await tab.send("Emulation.setTouchEmulationEnabled", { enabled: true, maxTouchPoints: 5 });
  await tab.openPan(8);

  const key = (letter) => `.keys [aria-label^='${letter}:']`;
  const send = (type, touchPoints) => tab.send("Input.dispatchTouchEvent", { type, touchPoints });
  const fingerOn = (letter, id) =>
    tab.run(
      (css, id) => {
        const { x, y, width, height } = document.querySelector(css).getBoundingClientRect();
        return { id, x: x + width / 2, y: y + height / 2 };
      },
      key(letter),
      id,
    );

  // A screen reader sends only a click, which here also shows that no tap is still to come.
  async function expectTyped(text) {
    await tab.run((css) => document.querySelector(css).click(), key("x"));
    await tab.until(() => word.value.endsWith("x"));
    assert.equal(await tab.run(() => word.value), `${text}x`);
    await tab.run(() => document.execCommand("selectAll") && document.execCommand("delete"));
  }

  let seed = 1848;
  const below = (count) => (seed = (seed * 48271) % 2147483647) % count;

  // Up to three fingers land, slip a little and lift, in any order.
  for (let round = 0; round < 5; round++) {
    const held = new Map();
    let meant = "";
    while (meant.length < 12 || held.size > 0) {
      const id = below(3);
      if (held.has(id)) {
        held.get(id).x += below(15) - 7;
        held.get(id).y += below(15) - 7;
        await send("touchMove", [...held.values()]);
        await send("touchEnd", [held.get(id)]);
        held.delete(id);
      } else if (meant.length < 12) {
        meant += "qppam"[below(5)];
        held.set(id, await fingerOn(meant.at(-1), id));
        await send("touchStart", [...held.values()]);
      }
    }

    await expectTyped(meant);
  }

  // Two land together, and lift together.
  await send("touchStart", [await fingerOn("o", 0), await fingerOn("n", 1)]);
  await send("touchEnd", []);
  await expectTyped("on");

  // A finger that slips is a tap just until the browser takes it for a swipe.
  for (const [pixels, typed] of [[14, "g"], [17, ""]]) {
    const [finger, top] = [await fingerOn("g", 0), await tab.run(() => scrollY)];
    await send("touchStart", [finger]);
    await send("touchMove", [{ ...finger, y: finger.y - pixels }]);
    if (typed === "") await tab.until((before) => scrollY > before, top);
    await send("touchEnd", []);
    await expectTyped(typed);
  }

  // A finger that's down as the page is left never lifts, as far as the page can tell.
  await send("touchStart", [await fingerOn("g", 0)]);
  await tab.openPan(9);
  await send("touchEnd", []);
  await tab.run(() => history.back());
  await tab.showsPan(8);
  await expectTyped("");

  // However else that may happen, the next finger to land alone starts afresh.
  await tab.run(() => {
    const swallow = (event) => (event.preventDefault(), event.stopPropagation());
    addEventListener("touchend", swallow, { capture: true, once: true });
  });
  for (const [id, letter] of ["g", "o"].entries()) {
    await send("touchStart", [await fingerOn(letter, id)]);
    await send("touchEnd", []);
  }

  await expectTyped("o");
});
