#!/usr/bin/env node
// Which touches press a button, on a phone.
import assert from "node:assert/strict";
import { test } from "node:test";
import { setTimeout as sleep } from "node:timers/promises";
import { openPhone } from "./chromium.mjs";

const slowMo = ".tools > :nth-child(3)";

test("a button can be tapped while another touch holds the finger", async (context) => {
  const tab = await openPhone(context);
  await tab.touch("Start", [await tab.placeOf(0, -62)]);
  await tab.tap({ ...(await tab.middleOf(slowMo)), id: 1 });
  await tab.wait(1000);
  assert.equal(await tab.text("[aria-pressed=true]:not(.icon)"), "Slow-mo");
  assert.equal(await tab.count(".pinch"), 1);
});

test("a long touch presses a button once, though it gets no click", async (context) => {
  const tab = await openPhone(context);
  for (const button of [slowMo, ".tray button"]) {
    const touch = await tab.middleOf(button);
    await tab.touch("Start", [touch]);
    await sleep(1200);
    await tab.touch("End", [touch]);
    await tab.settle();
    assert.equal(await tab.count(`${button}[aria-pressed=true]`), 1);
  }
});
