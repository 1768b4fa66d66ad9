#!/usr/bin/env node
// The page goes on thinking, whatever becomes of the download of its worker's script.
import assert from "node:assert/strict";
import { test } from "node:test";
import { setTimeout as sleep } from "node:timers/promises";
import { open } from "./support/browser.mjs";
import {
  comes, fails, hintButton, jesterFoxLionHeron, lionHeronJesterFox, match, pole, stalls, turn,
} from "./support/visitor.mjs";

test("each rival makes the same one move, whether the download comes, fails or stalls", async (t) => {
  async function turnsAgainst(level, download) {
    const tab = await open(t, match(jesterFoxLionHeron, level, ["dario orso"]), download);
    await tab.waitFor(".commanded", 20);
    return tab.texts(".chronicle li");
  }

  const levels = ["gondolier", "novice", "courtier", "doge"];
  const played = (download) => Promise.all(levels.map((level) => turnsAgainst(level, download)));
  const usual = await played(comes);
  assert(usual.every((turns) => turns.length === 2));
  assert.deepEqual(await played(fails), usual);
  assert.deepEqual(await played(stalls), usual);
});

test("the five seconds don't start again when the work that began them is dropped", async (t) => {
  const tab = await open(t, match(lionHeronJesterFox, "gondolier", []), stalls);
  await sleep(4000);
  await pole(tab, "alba", "a2");
  await tab.waitFor(turn(2), 4);
});

test("a download that hangs and then fails isn't waited for again", async (t) => {
  const tab = await open(t, match(lionHeronJesterFox, "gondolier", []), () => sleep(4000, false));
  await tab.waitFor(".ideas", 10);
  await pole(tab, "alba", "a2");
  await tab.waitFor(turn(2), 3);
});

// Dropping a hint halfway ends its worker, so the Doge's reply needs another.
test("the computer moves even if it's a later worker's download that stalls", async (t) => {
  const downloads = [comes];
  const tab = await open(t, match(0, "doge", []), () => (downloads.shift() ?? stalls)());
  await tab.waitFor(".ideas", 10);
  await tab.click(hintButton);
  await sleep(50);
  await pole(tab, "alba", "a2");
  await tab.waitFor(turn(2), 20);
});

test("one slow download serves all the work that's waiting for it", async (t) => {
  let downloads = 0;
  const tab = await open(t, match(0, "novice", []), () => sleep(3000, ++downloads));
  await tab.click(hintButton);
  await tab.waitFor(".hint", 10);
  await tab.waitFor(".ideas", 2);
  assert.deepEqual(await tab.texts(".hint p"), ["Hint: Sun trades Chiara → Nives → Marco."]);
  assert.equal(downloads, 1);
});

test("with no worker, Escape calls off a puzzle's hint while the page is busy finding it", async (t) => {
  const tab = await open(t, { attempt: { start: { puzzle: "lions_share" } } }, fails);
  await tab.slowDown(4);
  await Promise.all([tab.press("h"), sleep(200).then(() => tab.press("Escape"))]);
  await sleep(1000);
  assert.deepEqual(await tab.texts(".hint"), []);
  await tab.press("h");
  await tab.waitFor(".hint", 20);
});
