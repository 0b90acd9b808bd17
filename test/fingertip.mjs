#!/usr/bin/env node
// Whether a touch takes hold of the finger or flips a switch, on a phone.
import assert from "node:assert/strict";
import { test } from "node:test";
import { openPhone } from "./chromium.mjs";

async function openDuel(context, ...screen) {
  const tab = await openPhone(context, ...screen);
  await tab.press("v 1");
  await tab.waitFor(".headline", "Your turn at switch 1");
  return tab;
}

for (const [width, screen] of [[28, [390, 800]], [40, [390, 800]], [2, [320, 568]]]) {
  test(`a touch ${width} wide drags the waiting fingertip, at ${screen}`, async (context) => {
    const tab = await openDuel(context, ...screen);
    const { x, y } = await tab.placeOf(0, -256);
    await tab.touch("Start", [{ x, y, width }]);
    await tab.touch("Move", [{ x: x - 30, y: y + 30, width }]);
    await tab.settle();
    await tab.wait(500);
    assert.equal(await tab.text(".waiting .numeral"), "1");
    const pinch = await tab.middleOf(".pinch");
    assert.ok(Math.hypot(pinch.x - (x - 30), pinch.y - (y + 30)) < 10);
    await tab.touch("End", []);
    await tab.settle();
    assert.equal(await tab.count(".pinch"), 0);
    assert.equal(await tab.text(".waiting .numeral"), "1");
  });
}

test("a wide touch on a knob flips its switch", async (context) => {
  const tab = await openDuel(context);
  await tab.tap({ ...(await tab.middleOf('[aria-label="Switch 4"] .knob')), width: 28 });
  assert.equal(await tab.text(".waiting .numeral"), "1 | 4");
});
