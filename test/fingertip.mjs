#!/usr/bin/env node
// Whether a touch takes hold of the finger or flips a switch, on a phone.
import assert from "node:assert/strict";
import { test } from "node:test";
import { openPhone } from "./chromium.mjs";

async function openDuel(context, ...screen) {
  const tab = await openPhone(context, ...screen);
  await tab.press("v 1");
  await tab.waitFor(".headline", "Your turn at switch 1");
  return tab;
}

for (const [width, screen] of [[28, [390, 800]], [40, [390, 800]], [2, [320, 568]]]) {
  test(`a touch ${width} wide drags the waiting fingertip, at ${screen}`, async (context) => {
    const tab = await openDuel(context, ...screen);
    const { x, y } = await tab.placeOf(0, -256);
    await tab.touch("Start", [{ x, y, width }]);
    await tab.touch("Move", [{ x: x - 30, y: y + 30, width }]);
    await tab.settle();
    await tab.wait(500);
    assert.equal(await tab.text(".waiting .numeral"), "1");
    const pinch = await tab.middleOf(".pinch");
    assert.ok(Math.hypot(pinch.x - (x - 30), pinch.y - (y + 30)) < 10);
    await tab.touch("End", []);
    await tab.settle();
    assert.equal(await tab.count(".pinch"), 0);
    assert.equal(await tab.text(".waiting .numeral"), "1");
  });
}

test("a wide touch on a knob flips its switch", async (context) => {
  const tab = await openDuel(context);
  await tab.tap({ ...(await tab.middleOf('[aria-label="Switch 4"] .knob')), width: 28 });
  assert.equal(await tab.text(".waiting .numeral"), "1 | 4");
});

// This runs in the page, and asks the drawing itself what's at a point. It picks one that's on a
// switch's own parts, on the finger near its tip, or on either, but not on the very edge.
function pickPoint(kind, seed) {
  const random = () => (seed = (seed * 48271) % 2147483647) / 2147483647;
  const covers = (shape, point) => {
    const at = point.matrixTransform(shape.getScreenCTM().inverse());
    if (shape.matches(".edge")) return shape.isPointInStroke(at);
    if (!shape.matches("text")) return shape.isPointInFill(at) || shape.isPointInStroke(at);
    const { x, y, width, height } = shape.getBBox();
    return x <= at.x && at.x <= x + width && y <= at.y && at.y <= y + height;
  };

  const parts = [...document.querySelectorAll(".toggle :is(.knob, .plate, .lamp, .digit)")];
  const finger = document.querySelector(".edge");
  const ownerAt = (point) =>
    parts.find((part) => covers(part, point))?.parentNode.ariaLabel ??
    (covers(finger, point) ? "finger" : null);

  const tip = document.querySelector(".nail").getBoundingClientRect();
  const reach = scene.getScreenCTM().a * (kind === "switch" ? 900 : 110);
  for (;;) {
    const [x, y] = [tip.x + tip.width / 2, tip.y + tip.height / 2].map((middle) => {
      return middle + (random() - 0.5) * reach;
    });
    const owner = ownerAt(new DOMPoint(x, y));
    const around = [[-0.2, 0], [0.2, 0], [0, -0.2], [0, 0.2]];
    const isClear = around.every(([dx, dy]) => ownerAt(new DOMPoint(x + dx, y + dy)) === owner);
    const isWanted = kind === "either" || (kind === "finger") === (owner === "finger");
    if (owner && isClear && isWanted) return { x, y, owner };
  }
}

// Where the fingertip is left: short of a switch, at its edge, on it, and between two.
const poses = [[-0.96, 256], [0.576, 285], [0.192, 330], [-0.384, 340], [0.86, 320]];

for (const screen of [[390, 800], [320, 568], [844, 390]]) {
  test(`a press does just what its middle is on, at ${screen}`, async (context) => {
    const tab = await openPhone(context, ...screen);
    const switches = () => tab.ask(() => {
      return [...document.querySelectorAll(".toggle")].map((it) => it.ariaChecked);
    });

    const mistakes = [];
    let seed = screen[0];
    for (const [angle, radius] of poses) {
      // The clock is paused, so the finger stays where it's let go.
      await tab.load();
      await tab.touch("Start", [await tab.placeOf(0, -62)]);
      const goal = await tab.placeOf(radius * Math.sin(angle), -radius * Math.cos(angle));
      await tab.touch("Move", [goal]);
      await tab.settle();
      await tab.wait(1000);
      await tab.touch("End", []);

      for (const kind of ["finger", "finger", "either", "switch"]) {
        for (const width of ["mouse", 2, 28, 60]) {
          const { x, y, owner } = await tab.ask(pickPoint, kind, (seed += 7919));
          const before = await switches();
          const isMouse = width === "mouse";
          await (isMouse ? tab.mouse("Pressed", { x, y }) : tab.touch("Start", [{ x, y, width }]));
          const effects = (await tab.count(".pinch")) ? ["finger"] : [];

          // A real fingertip rolls a little, so its click may go to another element.
          if (!isMouse) await tab.touch("Move", [{ x: x + 2, y: y - 3, width }]);
          await (isMouse ? tab.mouse("Released", { x, y }) : tab.touch("End", []));
          await tab.settle();
          for (const [i, isOn] of (await switches()).entries()) {
            if (isOn !== before[i]) effects.push(`Switch ${i + 1}`);
          }

          if (await tab.count(".pinch")) effects.push("still held");
          if (`${effects}` !== owner) mistakes.push({ width, x, y, owner, effects });
        }
      }
    }

    assert.deepEqual(mistakes, []);
  });
}
