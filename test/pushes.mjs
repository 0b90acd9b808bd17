#!/usr/bin/env node
// How two presses of Push are timed, when they reach the page a while after they're made.
import assert from "node:assert/strict";
import { test } from "node:test";
import { openPhone } from "./chromium.mjs";

const ways = {
  touch: async (tab, timestamp) => tab.tap(await tab.middleOf(".push"), timestamp),
  key: (tab, timestamp) => tab.press("n", timestamp),
  async "key on a switch"(tab, timestamp) {
    await tab.ask(() => document.querySelector(".toggle").focus());
    await tab.press("n", timestamp);
  },
  async mouse(tab, timestamp) {
    const push = await tab.middleOf(".push");
    for (const type of ["Pressed", "Released"]) await tab.mouse(type, push, timestamp);
  },
};

// Swings at switch 1 with no weights, and gives what the page then shows. Each press is heard of
// after its own lag, and the first is made `phase` ms after a frame.
async function swing(tab, way, gap, { phase = 0, lags = [0, 0], frameMs = 1000 / 60 }) {
  await tab.load();
  await tab.press("v 1");
  await tab.waitFor(".headline", "Your turn at switch 1");
  const first = (await tab.ask(() => performance.timeOrigin + clock.now())) + phase;
  await tab.wait(phase + lags[0], frameMs);
  await ways[way](tab, first / 1000);
  await tab.wait(gap - lags[0] + lags[1], frameMs);
  await ways[way](tab, (first + gap) / 1000);
  await tab.waitFor(".bars .you", "You");
  return tab.text(".score, .timing p");
}

const won = "You 1, machine 0";

for (const way of Object.keys(ways)) {
  test(`presses by ${way} are timed as made, anywhere between frames`, async (context) => {
    const tab = await openPhone(context);
    // A touch is often heard of only after the next frame, or the one after that.
    const timings = [1, 5, 9, 13, 16].flatMap((phase) => {
      return [[17, 17], [0, 33], [33, 0]].map((lags) => ({ phase, lags }));
    });
    for (const timing of timings) {
      assert.equal(
        await swing(tab, way, 280, timing),
        `${won} | 0.01 s early | Your gap 0.28 s, best 0.29 s`,
      );
      assert.equal(
        await swing(tab, way, 290, timing),
        `${won} | Spot on: 0.00 s off | Your gap 0.29 s, best 0.29 s`,
      );
    }
  });
}

const tickMs = 1000 / 240;

// README.md promises the swing only up to this lag, and the gap that's shown with any.
const longestLagMs = 60;

test("any two presses show their own gap, and swing as it does to a tick", async (context) => {
  const tab = await openPhone(context);
  const degreesOff = () => tab.text(".bars .yours > :first-child").then(parseInt);
  let seed = 26;
  const below = (limit) => ((seed = (seed * 48271) % 2147483647) / 2147483647) * limit;

  const mistakes = [];
  for (let round = 0; round < 10; round++) {
    const gap = 200 + below(200);
    const prompt = [];
    for (const error of [-tickMs, 0, tickMs]) {
      await swing(tab, "key", gap + error, { frameMs: tickMs });
      prompt.push(await degreesOff());
    }

    for (const way of Object.keys(ways)) {
      for (const worstLag of [longestLagMs, 200]) {
        const frameMs = [1000 / 144, 1000 / 60, 1000 / 30, 150][Math.floor(below(4))];
        const timing = { phase: below(frameMs), lags: [below(worstLag), below(worstLag)], frameMs };
        const shown = 1000 * (await swing(tab, way, gap, timing)).match(/Your gap (\S+)/)[1];
        const degrees = await degreesOff();

        // The figure is rounded to 10 ms, from a gap that's rounded to a tick.
        const isShown = Math.abs(shown - gap) <= 5 + tickMs / 2;
        const isSwung = Math.min(...prompt) <= degrees && degrees <= Math.max(...prompt);
        if (!isShown || (worstLag === longestLagMs && !isSwung)) {
          mistakes.push(JSON.stringify({ way, gap, ...timing, shown, degrees, prompt }));
        }
      }
    }
  }

  assert.deepEqual(mistakes, []);
});
