#!/usr/bin/env node
// Which touches press a button, on a phone.
import assert from "node:assert/strict";
import { test } from "node:test";
import { setTimeout as sleep } from "node:timers/promises";
import { openPhone } from "./chromium.mjs";

const slowMo = ".tools > :nth-child(3)";
const wipeMemory = ".tools > :nth-child(4)";
const startOver = ".start-over button";

test("a button can be tapped while another touch holds the finger", async (context) => {
  const tab = await openPhone(context);
  await tab.touch("Start", [await tab.placeOf(0, -62)]);
  await tab.tap({ ...(await tab.middleOf(slowMo)), id: 1 });
  await tab.wait(1000);
  assert.equal(await tab.text("[aria-pressed=true]:not(.icon)"), "Slow-mo");
  assert.equal(await tab.count(".pinch"), 1);
});

test("a long touch presses a button once, though it gets no click", async (context) => {
  const tab = await openPhone(context);
  for (const button of [slowMo, ".tray button"]) {
    const touch = await tab.middleOf(button);
    await tab.touch("Start", [touch]);
    await sleep(1200);
    await tab.touch("End", [touch]);
    await tab.settle();
    assert.equal(await tab.count(`${button}[aria-pressed=true]`), 1);
  }
});

// A page that has timed a wobble, and has some duels saved.
async function openPlayed(context) {
  const tab = await openPhone(context);
  await tab.ask(() => localStorage.setItem("duels", '{"won":3,"drawn":1,"lost":2}'));
  await tab.load();
  await tab.press("t");
  await tab.wait(5000);
  await tab.ask(() => {
    clock.resume();
    window.seen = {};
    addEventListener("scroll", (event) => (seen.scroll = event.timeStamp));
    addEventListener("pointerdown", (event) => {
      seen.glidingTouch = event.timeStamp - seen.scroll < 50 ? event.target : null;
    }, true);
  });
  return tab;
}

const savings = ".record, .figures > :first-child dd";
const played = "Duels: 3 won, 1 drawn, 2 lost | 0.58 s";

// Flicks the page by 84 pixels in 70 ms, and touches the button as it glides past. The glide takes
// real time, so it tries again if the touch comes too late or lands on nothing.
async function stopGlideOn(tab, button, { ms = 60, others = [] } = {}) {
  for (let attempt = 0; attempt < 20; attempt++) {
    const { y } = await tab.middleOf(button);
    await tab.ask((by) => scrollBy(0, by), y - 700);
    await sleep(200);

    const start = Date.now() / 1000;
    await tab.touch("Start", [{ x: 3, y: 500 }], start);
    for (let step = 1; step <= 7; step++) {
      await sleep(10);
      tab.touch("Move", [{ x: 3, y: 500 - 12 * step }], start + step / 100);
    }

    await tab.touch("End", [], start + 0.07);
    await sleep(200);
    await tab.touch("Start", [...others, { ...(await tab.middleOf(button)), id: 1 }]);
    if (await tab.ask((it) => document.querySelector(it).contains(seen.glidingTouch), button)) {
      await sleep(ms);
      await tab.touch("End", []);
      return tab.settle();
    }

    await tab.touch("Cancel", []);
  }

  assert.fail(`no touch landed on ${button} while the page was gliding`);
}

test("stopping a glide on Start over or Wipe memory loses nothing", async (context) => {
  const tab = await openPlayed(context);
  for (const button of [startOver, wipeMemory]) {
    await stopGlideOn(tab, button);
    assert.equal(await tab.text(savings), played);
  }

  await tab.load();
  assert.equal(await tab.text(".record"), "Duels: 3 won, 1 drawn, 2 lost");
});

test("a tap on Start over once the page is still starts over", async (context) => {
  const tab = await openPlayed(context);
  await stopGlideOn(tab, startOver);
  await sleep(300);
  assert.equal(await tab.text(savings), played);
  await tab.tap(await tab.middleOf(startOver));
  assert.equal(await tab.text(savings), "Duels: 0 won, 0 drawn, 0 lost | Not yet");
});

const stops = {
  "a short touch": {},
  "a long touch": { ms: 700 },
  "two touches": { others: [{ x: 3, y: 300 }] },
};

// This finds the buttons on the page, so it covers any that's added.
for (const [name, stop] of Object.entries(stops)) {
  test(`stopping a glide with ${name} changes nothing, on any button`, async (context) => {
    const tab = await openPlayed(context);
    const buttons = await tab.ask(() => {
      // The room above and below lets the first and the last button glide past too.
      document.body.style.paddingBlock = "200vh";
      return [...document.querySelectorAll("button")].map((button, i) => {
        button.dataset.number = i;
        return button.ariaLabel ?? button.textContent;
      });
    });
    assert.ok(buttons.length >= 10);

    const look = () => tab.ask(() => document.querySelector("main").innerHTML);
    for (const [i, label] of buttons.entries()) {
      await context.test(label, async () => {
        for (let n = 0; n < 100 && !(await tab.count(".face.asleep")); n++) await sleep(100);
        const before = await look();
        await stopGlideOn(tab, `[data-number="${i}"]`, stop);
        assert.ok((await look()) === before, "it was pressed");
      });
    }
  });
}
