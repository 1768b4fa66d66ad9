#!/usr/bin/env node
// The computer replies, whatever becomes of the download of the worker's script. These tests and
// those in download_advice.mjs wait in real time, and would take about a minute as one script.
import assert from "node:assert/strict";
import { test } from "node:test";
import { setTimeout as sleep } from "node:timers/promises";
import { open } from "./support/browser.mjs";
import {
  comes, fails, hintButton, jesterFoxLionHeron, lionHeronJesterFox, match, pole, stalls, turn,
} from "./support/visitor.mjs";

test("each rival makes the same one move, whether the download comes, fails or stalls", async (t) => {
  async function turnsAgainst(level, download) {
    const tab = await open(t, match(jesterFoxLionHeron, level, ["dario orso"]), download);
    await tab.waitFor(".commanded", 20);
    return tab.texts(".chronicle li");
  }

  const levels = ["gondolier", "novice", "courtier", "doge"];
  const played = (download) => Promise.all(levels.map((level) => turnsAgainst(level, download)));
  const usual = await played(comes);
  assert(usual.every((turns) => turns.length === 2));
  assert.deepEqual(await played(fails), usual);
  assert.deepEqual(await played(stalls), usual);
});

test("the Gondolier doesn't wait for a stalled download, nor play twice when it comes", async (t) => {
  const held = Promise.withResolvers();
  const tab = await open(t, match(lionHeronJesterFox, "gondolier", []), () => held.promise);
  for (const guest of ["dario", "orso", "marco"]) await tab.click(`#guest-${guest}`);
  await tab.click("#make-trade");
  await tab.waitFor(turn(2), 7);
  await pole(tab, "alba", "a2");
  await tab.waitFor("[data-guest=dario].indoors", 2);

  held.resolve(true);
  await sleep(2000);
  const turns = await tab.texts(".chronicle li");
  assert.equal(turns.length, 4);
  assert.match(turns[2], /^Moon poles Dario to a4\./);
  assert.match(turns[0], /^Moon poles Dario to the ball\./);
  assert.deepEqual(await tab.texts("h2[role=status]"), ["Your move"]);
});

test("the five seconds don't start again when the work that began them is dropped", async (t) => {
  const tab = await open(t, match(lionHeronJesterFox, "gondolier", []), stalls);
  await sleep(4000);
  await pole(tab, "alba", "a2");
  await tab.waitFor(turn(2), 4);
});

test("a download that hangs and then fails isn't waited for again", async (t) => {
  const tab = await open(t, match(lionHeronJesterFox, "gondolier", []), () => sleep(4000, false));
  await tab.waitFor(".ideas", 10);
  await pole(tab, "alba", "a2");
  await tab.waitFor(turn(2), 3);
});

// Dropping a hint halfway ends its worker, so the Doge's reply needs another.
test("the computer moves even if it's a later worker's download that stalls", async (t) => {
  const downloads = [comes];
  const tab = await open(t, match(0, "doge", []), () => (downloads.shift() ?? stalls)());
  await tab.waitFor(".ideas", 10);
  await tab.click(hintButton);
  await sleep(50);
  await pole(tab, "alba", "a2");
  await tab.waitFor(turn(2), 20);
});
