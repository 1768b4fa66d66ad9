#!/usr/bin/env node
// Replies, slips and advice come in time while the worker's script is held back.
import assert from "node:assert/strict";
import { test } from "node:test";
import { setTimeout as sleep } from "node:timers/promises";
import { open } from "./support/browser.mjs";
import {
  hintButton, jesterFoxLionHeron, lionHeronJesterFox, match, pole, stalls, turn,
} from "./support/visitor.mjs";

const wonByMoon = [
  ...["dario chiara nives marco", "orso b3", "bruno d4", "livia marco nives dario", "bruno f7"],
  ...["marco c4", "nives dario", "marco e7", "dario c3", "orso b4", "livia f2", "orso b6"],
  ...["livia d3", "orso d7"],
];

test("the Gondolier doesn't wait for a stalled download, nor play twice when it comes", async (t) => {
  const held = Promise.withResolvers();
  const tab = await open(t, match(lionHeronJesterFox, "gondolier", []), () => held.promise);
  for (const guest of ["dario", "orso", "marco"]) await tab.click(`#guest-${guest}`);
  await tab.click("#make-trade");
  await tab.waitFor(turn(2), 7);
  await pole(tab, "alba", "a2");
  await tab.waitFor("[data-guest=dario].indoors", 2);

  held.resolve(true);
  await sleep(2000);
  const turns = await tab.texts(".chronicle li");
  assert.equal(turns.length, 4);
  assert.match(turns[2], /^Moon poles Dario to a4\./);
  assert.match(turns[0], /^Moon poles Dario to the ball\./);
  assert.deepEqual(await tab.texts("h2[role=status]"), ["Your move"]);
});

test("a finished match is judged while the download stalls", async (t) => {
  const tab = await open(t, match(jesterFoxLionHeron, "friend", wonByMoon), stalls);
  await tab.waitFor(`${turn(7)} .slip-mark`, 10);
  assert.equal((await tab.texts(".slip-mark")).length, 1);
});

test("trades are suggested and a hint comes while the download stalls", async (t) => {
  const tab = await open(t, match(jesterFoxLionHeron, "friend", wonByMoon.slice(0, 6)), stalls);
  await tab.waitFor(".ideas", 10);
  assert.deepEqual(await tab.texts(".ideas button"), ["Take command of Orso Nives → Dario → Orso"]);
  await tab.click(hintButton);
  await tab.waitFor(".hint", 4);
  assert.match((await tab.texts(".hint p"))[0], /trades Nives → (Chiara → )?Dario → Orso\.$/);
});
