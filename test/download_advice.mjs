#!/usr/bin/env node
// Hints, suggested trades and slips come, whatever becomes of the download of the worker's script.
// The computer's replies are in download_replies.mjs, so that the two can wait side by side.
import assert from "node:assert/strict";
import { test } from "node:test";
import { setTimeout as sleep } from "node:timers/promises";
import { open } from "./support/browser.mjs";
import { fails, hintButton, jesterFoxLionHeron, match, stalls, turn } from "./support/visitor.mjs";

const wonByMoon = [
  ...["dario chiara nives marco", "orso b3", "bruno d4", "livia marco nives dario", "bruno f7"],
  ...["marco c4", "nives dario", "marco e7", "dario c3", "orso b4", "livia f2", "orso b6"],
  ...["livia d3", "orso d7"],
];

test("a finished match is judged while the download stalls", async (t) => {
  const tab = await open(t, match(jesterFoxLionHeron, "friend", wonByMoon), stalls);
  await tab.waitFor(`${turn(7)} .slip-mark`, 10);
  assert.equal((await tab.texts(".slip-mark")).length, 1);
});

test("trades are suggested and a hint comes while the download stalls", async (t) => {
  const tab = await open(t, match(jesterFoxLionHeron, "friend", wonByMoon.slice(0, 6)), stalls);
  await tab.waitFor(".ideas", 10);
  assert.deepEqual(await tab.texts(".ideas button"), ["Take command of Orso Nives → Dario → Orso"]);
  await tab.click(hintButton);
  await tab.waitFor(".hint", 4);
  assert.match((await tab.texts(".hint p"))[0], /trades Nives → (Chiara → )?Dario → Orso\.$/);
});

test("one slow download serves all the work that's waiting for it", async (t) => {
  let downloads = 0;
  const tab = await open(t, match(0, "novice", []), () => sleep(3000, ++downloads));
  await tab.click(hintButton);
  await tab.waitFor(".hint", 10);
  await tab.waitFor(".ideas", 2);
  assert.deepEqual(await tab.texts(".hint p"), ["Hint: Sun trades Chiara → Nives → Marco."]);
  assert.equal(downloads, 1);
});

test("with no worker, Escape calls off a puzzle's hint while the page is busy finding it", async (t) => {
  const tab = await open(t, { attempt: { start: { puzzle: "lions_share" } } }, fails);
  await tab.slowDown(4);
  await Promise.all([tab.press("h"), sleep(200).then(() => tab.press("Escape"))]);
  await sleep(1000);
  assert.deepEqual(await tab.texts(".hint"), []);
  await tab.press("h");
  await tab.waitFor(".hint", 20);
});
