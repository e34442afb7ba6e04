#!/usr/bin/env node
// Visits the address with no number on several days. Unlike a page test, this has the pages that
// Chromium keeps alive for Back, and its own idea of what's a reload.
import assert from "node:assert/strict";
import { withTab } from "./support/chromium.mjs";

// It's noon on the day of January 2027 that the tab's name gives.
function useCalendar() {
  const now = () => new RealDate(2027, 0, Number(window.name || 9), 12).getTime();
  const RealDate = Date;
  window.Date = class extends RealDate {
    static now = now;
    constructor(...parts) {
      super(...(parts.length > 0 ? parts : [now()]));
    }
  };
}

await withTab(async (tab) => {
  await tab.beforeEachPage(useCalendar);
  const setDay = (day) => tab.run((it) => (window.name = it), day);
  const back = () => tab.run(() => history.back());
  const reload = () => tab.send("Page.reload");

  async function expectLoad(step, number) {
    await tab.run(() => (window.isOld = true));
    await step();
    await tab.until(() => !window.isOld && document.title.includes("No."));
    assert.equal(await tab.run(() => document.title), `Panning for Words, No. ${number}`);
  }

  await expectLoad(() => tab.visit("/"), 9);
  await tab.swirl("noon");
  await setDay(10);
  await tab.openPan(500);
  await expectLoad(() => tab.visit("/"), 10);
  await tab.swirl("noon");

  // Each of the two visits keeps its own game, even through a reload.
  await setDay(11);
  await expectLoad(reload, 10);
  await back();
  await tab.showsPan(500);
  await back();
  await tab.showsPan(9);
  await setDay(11);
  await expectLoad(reload, 9);

  // So does one that Back finds, after the pan that followed it was loaded again.
  for (const loadAgain of [reload, () => tab.visit("/?pan=11")]) {
    await tab.click("Today's pan");
    await tab.showsPan(11);
    await expectLoad(loadAgain, 11);
    await back();
    await tab.showsPan(9);
  }

  // A link to the address that's already open is a fresh visit too.
  await expectLoad(() => tab.run(() => void location.assign("/")), 11);

  // An earlier build kept one number for the whole tab, as a browser with no `navigation` does.
  await tab.run(() => {
    sessionStorage.clear();
    sessionStorage["default-pan"] = "10";
  });
  await expectLoad(reload, 10);
  await tab.beforeEachPage(() => delete window.navigation);
  await expectLoad(reload, 10);
  assert.equal(await tab.run(() => "navigation" in window), false);
  await tab.openPan(500);
  await expectLoad(() => tab.visit("/"), 11);
});
