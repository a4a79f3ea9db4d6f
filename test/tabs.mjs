#!/usr/bin/env node
// Tabs on different faces that really do save at the same time, and a page that Back brings out of
// the browser's cache.
import assert from "node:assert/strict";
import { setTimeout as sleep } from "node:timers/promises";
import { check, newBrowser } from "./chromium.mjs";

async function puzzleNamed(tab) {
  await tab.click("Faces");
  await tab.until(() => document.querySelector(".open-puzzle"));
  const name = await tab.text(".open-puzzle h3");
  await tab.click("Close");
  return name;
}

async function puzzleOf(tab, title) {
  await tab.click("Faces");
  await tab.click(title);
  await tab.until(() => !document.querySelector("dialog"));
  return puzzleNamed(tab);
}

// No event says that every tab has heard of every save.
const settle = () => sleep(500);

async function openThreeLinks(gap) {
  const browser = await newBrowser();
  const links = ["wolf&puzzle=41", "queen&puzzle=7", "giant&puzzle=3"];
  const names = ["The Wolf, no. 41", "The Queen, no. 7", "The Giant, no. 3"];
  const tabs = await Promise.all(
    links.map(async (link, index) => {
      await sleep(gap * index);
      return browser.open(`/?face=${link}`, { background: true });
    }),
  );

  await settle();
  assert.deepEqual(await Promise.all(tabs.map(puzzleNamed)), names);
  const later = await browser.open("/");
  for (const name of names) assert.equal(await puzzleOf(later, name.split(",")[0]), name);
  await browser.close();
}

async function labelWhileALinkOpens(gap) {
  const browser = await newBrowser();
  const tab = await browser.open("/");
  await tab.run(() => document.querySelector("#face").focus());
  await tab.press("ArrowDown");
  const opening = browser.open("/?face=giant&puzzle=3", { background: true });
  await sleep(gap);
  await tab.press("h");
  await opening;
  await settle();
  assert.equal(await tab.text(".tally"), "1 of 11 veins labeled");
  assert.equal(await puzzleOf(tab, "The Giant"), "The Giant, no. 3");
  await browser.close();
}

async function labelAfterBack() {
  const browser = await newBrowser();
  const tab = await browser.open("/");
  const shows = (title) => document.querySelector(".heading h2").innerText === title;
  await tab.run(() => location.assign("/?face=wolf&puzzle=41"));
  await tab.until(shows, "The Wolf");
  await tab.loaded();
  await tab.run(() => history.back());
  await tab.until(shows, "The Child");

  // These keys label E1 medium, and C3 hard.
  await tab.run(() => document.querySelector("#face").focus());
  await tab.press("ArrowDown", "m", "ArrowDown", "ArrowDown", "ArrowLeft", "ArrowLeft", "h");
  await tab.reload();
  assert.equal(await tab.text(".heading h2"), "The Child");
  assert.equal(await tab.text(".tally"), "2 of 11 veins labeled");
  assert.equal(await puzzleOf(tab, "The Wolf"), "The Wolf, no. 41");
  await browser.close();
}

await check(async () => {
  for (const gap of [0, 50, 100]) await openThreeLinks(gap);
  for (const gap of [50, 100, 200]) await labelWhileALinkOpens(gap);
  await labelAfterBack();
});
