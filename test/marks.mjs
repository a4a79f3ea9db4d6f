#!/usr/bin/env node
// Solves every face by hints, in one of three windows, and checks that no ring or frame covers a
// single pixel of an outline or a date.
import assert from "node:assert/strict";
import { check, newBrowser } from "./chromium.mjs";

// This runs in the page, and keeps the canvas's pixels under a name.
async function takePicture(name) {
  for (let frames = 0; frames < 2; frames++) await new Promise(requestAnimationFrame);
  const canvas = document.querySelector("#face");
  window[name] = canvas.getContext("2d").getImageData(0, 0, canvas.width, canvas.height).data;
}

// This does too. It counts the bare picture's pixels of evidence, and those that the marked one lost.
function comparePictures() {
  const outlines = [0xffffff, 0x4fe3f0];
  const plaque = 0xfff8e8;
  const pencils = [0x2a1c14, 0xeef3ff];
  const evidence = [...outlines, plaque, ...pencils];
  const colorAt = (pixels, at) => (pixels[at] << 16) | (pixels[at + 1] << 8) | pixels[at + 2];
  const counts = { inked: 0, lost: 0 };
  for (let at = 0; at < window.bare.length; at += 4) {
    const [before, after] = [colorAt(window.bare, at), colorAt(window.marked, at)];
    if (!evidence.includes(before)) continue;
    counts.inked++;

    // A penciled date changes its ink on dimmed rock.
    const kept = pencils.includes(before) ? pencils : [before];
    if (!kept.some((color) => isNear(color, after))) counts.lost++;
  }

  return counts;

  // A pixel at the edge of a stroke lets a trace of what's under it through.
  function isNear(one, other) {
    return [0, 8, 16].every((shift) => Math.abs(((one >> shift) & 255) - ((other >> shift) & 255)) <= 4);
  }
}

function askEveryWhy() {
  for (const why of document.querySelectorAll(".why[aria-expanded=false]")) why.click();
}

async function solve(face, number, [width, height, deviceScaleFactor]) {
  const browser = await newBrowser();
  const tab = await browser.open(`/?face=${face}&puzzle=${number}`);
  await tab.send("Emulation.setDeviceMetricsOverride", { width, height, deviceScaleFactor, mobile: false });
  await tab.reload();
  await tab.until((ratio) => {
    const canvas = document.querySelector("#face");
    return canvas.width === canvas.clientWidth * ratio && canvas.height === canvas.clientHeight * ratio;
  }, deviceScaleFactor);

  async function expectEvidence(under) {
    const { inked, lost } = await tab.run(comparePictures);
    const place = `${face} no. ${number}, ${width} wide, with ${await tab.text(".tally")}`;
    assert.ok(inked > 500, `No evidence is drawn on ${place}.`);
    assert.equal(lost, 0, `${lost} pixels of evidence are lost under ${under} on ${place}.`);
  }

  await tab.run(takePicture, "bare");
  while (true) {
    await tab.click("Hint");
    await tab.until(() => document.querySelector(".advice"));
    await tab.run(askEveryWhy);
    await tab.run(takePicture, "marked");
    await expectEvidence("a hint");

    await tab.click("Label it");
    await tab.run(takePicture, "marked");
    if (await tab.text(".solved")) break;
    await tab.press("Escape");
    await tab.run(takePicture, "bare");
    await expectEvidence("a chosen block");
  }

  await browser.close();
}

await check(async () => {
  const [small, phone, desktop] = [[320, 568, 3], [390, 800, 2], [1280, 800, 1]];
  await solve("child", 27, desktop);
  await solve("shepherd", 28, small);
  await solve("queen", 29, phone);
  await solve("hermit", 30, desktop);
  await solve("wolf", 31, phone);
  await solve("giant", 7, small);
});
