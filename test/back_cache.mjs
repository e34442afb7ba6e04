#!/usr/bin/env node
// Chromium keeps a page alive when its tab loads another, and Back then shows it just as it was
// left. A page test loads it afresh.
import { withTab } from "./support/chromium.mjs";

await withTab(async (tab) => {
  const isAgainst = (rival) =>
    tab.until((name) => document.querySelector(".scales select").value === name, rival);

  const pick = (rival) =>
    tab.run((name) => {
      const select = document.querySelector(".scales select");
      select.value = name;
      select.dispatchEvent(new Event("change", { bubbles: true }));
    }, rival);

  async function leaveAndComeBack(meanwhile) {
    await tab.run(() => (window.wasKept = true));
    await tab.openPan(9);
    await meanwhile();
    await tab.run(() => history.back());
    await tab.showsPan(8);
    if (!(await tab.run(() => window.wasKept))) console.error("note: Back loaded the page afresh");
  }

  // The question can then be asked again, which it couldn't be if the page were still waiting.
  async function expectQuestionToGo(button) {
    for (let round = 0; round < 2; round++) {
      await tab.click(button);
      await tab.until(() => document.querySelector("[role=alertdialog]"));
      await leaveAndComeBack(() => {});
      await tab.until(() => !document.querySelector("[role=alertdialog]"));
    }
  }

  // An unfinished pan follows a choice that was made while it was away.
  await tab.openPan(8);
  await tab.swirl("introduces");
  await leaveAndComeBack(() => pick("ida"));
  await isAgainst("ida");

  // The assayer's offer has gone.
  await expectQuestionToGo("Ask the assayer");
  await tab.until(() => !document.querySelector("dialog"));

  // A logged pan opens against its row's rival.
  for (let turn = 1; turn < 5; turn++) await tab.swirl("noon");
  await pick("sal");
  await isAgainst("sal");
  await leaveAndComeBack(() => isAgainst("sal"));
  await isAgainst("ida");

  // The question that "Start over" asked has gone, and the swirls haven't.
  await expectQuestionToGo("Start over");
  await tab.until(() => !document.querySelector("dialog"));
  await tab.until(() => document.querySelectorAll(".side.player b").length === 5);

  // So has the one that "Remove" asked, and the row hasn't.
  await tab.click("Logbook");
  await tab.until(() => document.querySelector("tbody button"));
  await expectQuestionToGo("Remove pan 8");
  await tab.until(() => JSON.parse(localStorage["panning-for-words"]).log.length === 1);
});
