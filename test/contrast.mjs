#!/usr/bin/env node
// What shows with forced colors on, read from a picture of the page.
import assert from "node:assert/strict";
import { test } from "node:test";
import { openPhone } from "./chromium.mjs";

const duck = ".tray > :nth-child(2)";

// This runs in the page, and gives it ways to read the picture.
async function keepPicture(png) {
  const bytes = Uint8Array.from(atob(png), (it) => it.charCodeAt(0));
  const picture = await createImageBitmap(new Blob([bytes]));
  const pen = new OffscreenCanvas(picture.width, picture.height).getContext("2d");
  pen.drawImage(picture, 0, 0);

  const linear = (it) => (it < 11 ? it / 3295 : ((it / 255 + 0.055) / 1.055) ** 2.4);
  window.colorAt = (x, y) => `rgb(${pen.getImageData(x, y, 1, 1).data.slice(0, 3).join(", ")})`;

  // The ratio of the lightest pixel in a box to the darkest, from 1 to 21.
  window.contrastIn = ({ x, y, width, height }) => {
    const { data } = pen.getImageData(x, y, width, height);
    let [darkest, lightest] = [1, 0];
    for (let i = 0; i < data.length; i += 4) {
      const [red, green, blue] = [data[i], data[i + 1], data[i + 2]].map(linear);
      const light = 0.2126 * red + 0.7152 * green + 0.0722 * blue;
      [darkest, lightest] = [Math.min(darkest, light), Math.max(lightest, light)];
    }

    return (lightest + 0.05) / (darkest + 0.05);
  };
}

async function takePicture(tab, theme, forced = "active") {
  const features = [
    { name: "forced-colors", value: forced },
    { name: "prefers-color-scheme", value: theme },
  ];
  await tab.send("Emulation.setEmulatedMedia", { features });
  await tab.settle();
  await tab.ask(() => document.getAnimations().forEach((it) => it.finish()));
  await tab.ask(keepPicture, (await tab.send("Page.captureScreenshot")).data);
}

// The whole page is in the window, and the machine has had one miss and two hits with the duck.
async function openPlayed(context) {
  const tab = await openPhone(context, 1280, 2000);
  for (const type of ["Pressed", "Released"]) await tab.mouse(type, await tab.middleOf(duck));
  await tab.press("1 3");
  await tab.wait(11000);
  return tab;
}

for (const theme of ["light", "dark"]) {
  test(`a weight that's clipped on keeps its words and outline, in ${theme}`, async (context) => {
    const tab = await openPlayed(context);
    await takePicture(tab, theme);
    assert.equal(await tab.text(`${duck} span > *`), "Rubber duck | Take off");
    const contrasts = await tab.ask((duck) => {
      const words = [...document.querySelectorAll(`${duck} span > *`)];
      const { x, y, width } = document.querySelector(duck).getBoundingClientRect();
      const edge = { x: x + 20, y: y - 2, width: width - 40, height: 5 };
      return [...words.map((it) => it.getBoundingClientRect()), edge].map(contrastIn);
    }, duck);
    assert.ok(contrasts.every((it) => it > 7), `${contrasts}`);
  });

  test(`each swing has a bar, and each legend its colors, in ${theme}`, async (context) => {
    const tab = await openPlayed(context);
    await takePicture(tab, theme);
    const { bars, marks, inks, dots, paper } = await tab.ask(() => {
      const all = (selector) => [...document.querySelectorAll(selector)];
      const boxes = (selector) => all(selector).map((it) => it.getBoundingClientRect());
      const inkOf = (it, part = "stroke") => getComputedStyle(document.querySelector(it))[part];
      return {
        bars: boxes(".bar").map((it) => colorAt(it.x + it.width / 2, it.y + it.height / 2)),
        marks: boxes(".legend li").map((it) => colorAt(it.x + 3, it.y + it.height / 2 + 1)),
        inks: [".each", ".sum", ".root-line", ".tip-line", ".goal"].map((it) => inkOf(it))
          .concat(inkOf(".mark", "fill")),
        dots: inkOf(".dots", "color"),
        paper: colorAt(1, 1),
      };
    });

    const [miss, hit] = bars;
    assert.deepEqual(bars, [miss, hit, hit]);
    assert.equal(new Set([miss, hit, paper]).size, 3);
    assert.deepEqual(marks, [...inks, hit, miss, dots]);
  });
}

// This runs in the page, and gives the contrast of each run of words and of each shape that's only
// a background. It finds them for itself, so it covers any that's added.
function measureEverything() {
  const found = [];
  const selector = "main *:not(#scene *, .sr-only, :disabled, :disabled *)";
  for (const element of document.querySelectorAll(selector)) {
    const name = `${element.tagName}.${element.getAttribute("class") ?? ""} ${element.textContent}`;
    const { x, y, width, height } = element.getBoundingClientRect();
    if (width === 0) continue;
    for (const node of element.childNodes) {
      if (node.nodeType !== Node.TEXT_NODE || !node.data.trim()) continue;
      const range = new Range();
      range.selectNode(node);
      found.push([name, contrastIn(range.getBoundingClientRect())]);
    }

    if (element instanceof HTMLElement && !element.hasChildNodes()) {
      found.push([name, contrastIn({ x, y: y - 1, width: width + 2, height: height + 1 })]);
    }

    const mark = getComputedStyle(element, "::before");
    if (mark.content === '""' && mark.position === "static") {
      found.push([`mark of ${name}`, contrastIn({ x, y, width: parseFloat(mark.width), height })]);
    }
  }

  return found;
}

for (const theme of ["light", "dark"]) {
  test(`all that usually shows does so with forced colors, in ${theme}`, async (context) => {
    const tab = await openPlayed(context);
    await tab.press("v 2");
    await tab.waitFor(".headline", "Your turn at switch 2");
    await tab.press("n");
    await tab.waitFor(".bars .you", "You");
    await tab.press("5");
    await tab.waitFor(".headline", "Your turn at switch 5");

    const pushColor = () => tab.ask(() => {
      const { x, y } = document.querySelector(".push").getBoundingClientRect();
      return colorAt(x + 15, y + 15);
    });
    await takePicture(tab, theme);
    const ready = await pushColor();

    // Every button that can be down is down.
    await tab.press("c p s h");
    await tab.wait(100);
    await takePicture(tab, theme, "none");
    const ordinary = await tab.ask(measureEverything);
    await takePicture(tab, theme);
    const forced = await tab.ask(measureEverything);
    assert.ok(forced.length === ordinary.length && forced.length > 100);

    const faded = forced.filter(([, contrast], i) => contrast < Math.min(0.9 * ordinary[i][1], 3));
    if ((await pushColor()) === ready) faded.push(["that Push is ready"]);
    assert.deepEqual(faded.map(([name]) => name), []);
  });
}
