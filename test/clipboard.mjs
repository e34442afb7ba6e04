#!/usr/bin/env node
// Has the browser refuse to copy a result, which a page test's clipboard never does.
import assert from "node:assert/strict";
import { firstGame, withTab } from "./support/chromium.mjs";

await withTab(async (tab) => {
  await tab.openPan(8);
  for (const word of firstGame) await tab.swirl(word);
  await tab.run(() => {
    navigator.clipboard.writeText = () => Promise.reject(new DOMException("", "NotAllowedError"));
  });

  await tab.click("Copy result");
  await tab.until(() => document.querySelector(".toast"));
  const toasts = () => [...document.querySelectorAll(".toast")].map((it) => it.innerText);
  assert.deepEqual(await tab.run(toasts), ["This browser wouldn't copy it.\n×"]);
});
