#!/usr/bin/env node
// Reads the page from screenshots, with forced colors on, as in a high-contrast theme.
import assert from "node:assert/strict";
import { check, newBrowser } from "./chromium.mjs";

// This runs in the page. For each element, it lists the colors that fill at least a fifth of it, as
// in "ffffff 000000" for stripes. The two pixels at its edge are left out.
async function readColors(screenshot, selector) {
  const image = Object.assign(new Image(), { src: `data:image/png;base64,${screenshot}` });
  await image.decode();
  const pen = new OffscreenCanvas(image.width, image.height).getContext("2d");
  pen.drawImage(image, 0, 0);
  return [...document.querySelectorAll(selector)].map((element) => {
    const { x, y, width, height } = element.getBoundingClientRect();
    const { data } = pen.getImageData(x + 2, y + 2, width - 4, height - 4);
    const counts = new Map();
    for (let at = 0; at < data.length; at += 4) {
      const color = ((data[at] << 16) | (data[at + 1] << 8) | data[at + 2]).toString(16).padStart(6, "0");
      counts.set(color, (counts.get(color) ?? 0) + 1);
    }

    return [...counts.keys()].filter((color) => counts.get(color) >= data.length / 20).sort().join(" ");
  });
}

function settled(tab) {
  return tab.run(() => Promise.allSettled(document.getAnimations().map((it) => it.finished)));
}

async function looks(tab, selector) {
  await settled(tab);
  const { data } = await tab.send("Page.captureScreenshot");
  const found = await tab.run(readColors, data, selector);
  assert.ok(found.length > 0, `Nothing matches ${selector}.`);
  return found;
}

function forceColors(tab, scheme) {
  const forced = [
    { name: "forced-colors", value: "active" },
    { name: "prefers-color-scheme", value: scheme },
  ];
  return tab.send("Emulation.setEmulatedMedia", { features: scheme ? forced : [] });
}

async function open(address, scheme) {
  const tab = await (await newBrowser()).open(address);
  const window = { width: 1280, height: 1000, deviceScaleFactor: 1, mobile: false };
  await tab.send("Emulation.setDeviceMetricsOverride", window);
  await forceColors(tab, scheme);
  await tab.run(() => document.querySelector("#face").focus());
  return tab;
}

async function chartsShowTheirWinters(scheme) {
  const tab = await open("/?face=child&puzzle=29", scheme);
  const [paper] = await looks(tab, ".notebook");
  await tab.press("ArrowDown", "ArrowDown", "ArrowDown", "ArrowLeft");
  assert.match(await tab.text(".leaf h3"), /^Block D3/);
  const [covered, perhaps, perhapsToo, exposed] = await looks(tab, ".winters + .bar [role=cell]");
  assert.equal(new Set([covered, perhaps, exposed]).size, 3, "The three kinds of winter look alike.");
  assert.equal(perhapsToo, perhaps);

  const [, , third, fourth] = await looks(tab, ".winters > :not(:first-child)");
  assert.equal(third, paper);
  assert.equal(new Set([covered, perhaps, exposed, fourth]).size, 4, "Winter 4 isn't marked.");
  assert.deepEqual(await looks(tab, ".chart-key i"), [exposed, perhaps, covered, fourth]);

  const hinted = await open("/", scheme);
  await hinted.click("Hint");
  await hinted.until(() => document.querySelector(".advice"));
  assert.notEqual(exposed, paper);
  assert.deepEqual(await looks(hinted, ".bar [role=cell]"), [exposed, exposed, exposed, exposed]);
}

// The buttons are disabled until a block is chosen, and one is pressed once it's labeled.
async function swatchesMatchTheRock(scheme) {
  const tab = await open("/", scheme);
  for (const key of ["Escape", "ArrowDown", "s"]) {
    await tab.press(key);
    assert.deepEqual(await looks(tab, ".rock .swatch"), ["ecd096", "c9784f", "53688c"]);
  }
}

// This runs in the page. It names the elements that would be blank, or whose words can't be read.
// `data-painted` is on those that have a background in the usual look, and nothing inside.
function findUnreadable() {
  const parts = (color) => color.match(/[\d.]+/g).map(Number);
  const lightness = (color) => parts(color).slice(0, 3).reduce((sum, part) => sum + part) / 3;
  function paper(element) {
    const color = getComputedStyle(element).backgroundColor;
    if ((parts(color)[3] ?? 1) > 0.5) return color;
    return element.parentElement ? paper(element.parentElement) : color;
  }

  function isUnreadable(element) {
    const style = getComputedStyle(element);
    if (element.hasAttribute("data-painted")) {
      const isFilled = style.backgroundImage.includes("gradient") || paper(element) !== paper(element.parentElement);
      return !isFilled && style.borderTopStyle === "none" && style.outlineStyle === "none";
    }

    const hasWords = [...element.childNodes].some((node) => node instanceof Text && node.data.trim());
    const isOnPlain = hasWords && !style.backgroundImage.includes("gradient");
    return isOnPlain && Math.abs(lightness(style.color) - lightness(paper(element))) < 80;
  }

  return [...document.querySelectorAll("main *")]
    .filter((element) => element.checkVisibility() && isUnreadable(element))
    .map((element) => element.className || element.textContent);
}

function tagPainted() {
  for (const element of document.querySelectorAll("main :is(span, i, div):empty")) {
    const { backgroundColor, backgroundImage } = getComputedStyle(element);
    element.toggleAttribute("data-painted", backgroundImage !== "none" || backgroundColor !== "rgba(0, 0, 0, 0)");
  }
}

async function nothingIsLost(scheme) {
  const tab = await open("/?face=giant&puzzle=7", null);
  const screens = {
    "the key": () => {},
    "a block": () => tab.press("ArrowDown"),
    "a cross": () => tab.click("Cross out soft"),
    "a label": () => tab.click("Hard"),
    "an outline": () => tab.click("Outline of winter 6"),
    "a hint": () => tab.press("Escape").then(() => tab.click("Hint")),
    "an answer": () => tab.click("Why?"),
    "a trial": () => tab.click("Suppose medium"),
    Faces: () => tab.click("Faces"),
  };

  const lost = [];
  for (const [screen, reach] of Object.entries(screens)) {
    await forceColors(tab, null);
    await reach();
    await settled(tab);
    await tab.run(tagPainted);
    await forceColors(tab, scheme);
    await settled(tab);
    for (const name of new Set(await tab.run(findUnreadable))) lost.push(`${name} in ${screen}`);
  }

  assert.deepEqual(lost, []);
}

await check(async () => {
  for (const scheme of ["dark", "light"]) {
    await nothingIsLost(scheme);
    await chartsShowTheirWinters(scheme);
    await swatchesMatchTheRock(scheme);
  }
});
