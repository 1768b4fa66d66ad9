#!/usr/bin/env node
// The page goes on thinking, whatever becomes of the download of its worker's script.
import assert from "node:assert/strict";
import { test } from "node:test";
import { setTimeout as sleep } from "node:timers/promises";
import { open } from "./support/browser.mjs";

const comes = () => true;
const fails = () => false;
const stalls = () => new Promise(() => {});

// Reads a pole such as "orso b3", or a chain such as "nives dario".
function move(text) {
  const [guest, square] = text.split(" ");
  if (!/\d/.test(square)) return { trade: text.split(" ") };
  return { pole: [guest, { lane: "abcdef".indexOf(square[0]), row: Number(square[1]) - 1 }] };
}

function match(deal, level, moves) {
  const rival = level === "friend" ? level : { computer: [level, "moon"] };
  return { ongoing: { start: { deal }, rival, seed: 7, moves: moves.map(move) } };
}

// These deals are the figures of Alba, Bruno, Chiara and Dario.
const [jesterFoxLionHeron, lionHeronJesterFox] = [2, 8];
const wonByMoon = [
  ...["dario chiara nives marco", "orso b3", "bruno d4", "livia marco nives dario", "bruno f7"],
  ...["marco c4", "nives dario", "marco e7", "dario c3", "orso b4", "livia f2", "orso b6"],
  ...["livia d3", "orso d7"],
];

const turn = (number) => `.chronicle li:nth-last-child(${number})`;
const hintButton = ".tools button:last-child:enabled";

async function pole(tab, guest, square) {
  await tab.click(`#guest-${guest}.commanded`);
  await tab.click(`[aria-label="Pole to ${square}"]`);
}

test("the Gondolier doesn't wait for a stalled download, nor play twice when it comes", async (t) => {
  const held = Promise.withResolvers();
  const tab = await open(t, match(lionHeronJesterFox, "gondolier", []), () => held.promise);
  for (const guest of ["dario", "orso", "marco"]) await tab.click(`#guest-${guest}`);
  await tab.click("#make-trade");
  await tab.waitFor(turn(2), 7);
  await pole(tab, "alba", "a2");
  await tab.waitFor(turn(4), 2);

  held.resolve(true);
  await sleep(2000);
  const turns = await tab.texts(".chronicle li");
  assert.equal(turns.length, 4);
  assert.match(turns[2], /^Moon poles Dario to a4\./);
  assert.match(turns[0], /^Moon poles Dario to the ball\./);
  assert.deepEqual(await tab.texts("h2[role=status]"), ["Your move"]);
});

test("a finished match is judged while the download stalls", async (t) => {
  const tab = await open(t, match(jesterFoxLionHeron, "friend", wonByMoon), stalls);
  await tab.waitFor(`${turn(7)} .slip-mark`, 10);
  assert.equal((await tab.texts(".slip-mark")).length, 1);
});

test("trades are suggested and a hint comes while the download stalls", async (t) => {
  const tab = await open(t, match(jesterFoxLionHeron, "friend", wonByMoon.slice(0, 6)), stalls);
  await tab.waitFor(".ideas", 10);
  assert.deepEqual(await tab.texts(".ideas button"), ["Take command of Orso Nives → Dario → Orso"]);
  await tab.click(hintButton);
  await tab.waitFor(".hint", 4);
  assert.match((await tab.texts(".hint p"))[0], /trades Nives → (Chiara → )?Dario → Orso\.$/);
});

test("each rival makes the same one move, whether the download comes, fails or stalls", async (t) => {
  async function turnsAgainst(level, download) {
    const tab = await open(t, match(jesterFoxLionHeron, level, ["dario orso"]), download);
    await tab.waitFor(".commanded", 20);
    return tab.texts(".chronicle li");
  }

  const levels = ["gondolier", "novice", "courtier", "doge"];
  const played = (download) => Promise.all(levels.map((level) => turnsAgainst(level, download)));
  const usual = await played(comes);
  assert(usual.every((turns) => turns.length === 2));
  assert.deepEqual(await played(fails), usual);
  assert.deepEqual(await played(stalls), usual);
});

test("the five seconds don't start again when the work that began them is dropped", async (t) => {
  const tab = await open(t, match(lionHeronJesterFox, "gondolier", []), stalls);
  await sleep(4000);
  await pole(tab, "alba", "a2");
  await tab.waitFor(turn(2), 4);
});

test("a download that hangs and then fails isn't waited for again", async (t) => {
  const tab = await open(t, match(lionHeronJesterFox, "gondolier", []), () => sleep(4000, false));
  await tab.waitFor(".ideas", 10);
  await pole(tab, "alba", "a2");
  await tab.waitFor(turn(2), 3);
});

// Dropping a hint halfway ends its worker, so the Doge's reply needs another.
test("the computer moves even if it's a later worker's download that stalls", async (t) => {
  const downloads = [comes];
  const tab = await open(t, match(0, "doge", []), () => (downloads.shift() ?? stalls)());
  await tab.waitFor(".ideas", 10);
  await tab.click(hintButton);
  await sleep(50);
  await pole(tab, "alba", "a2");
  await tab.waitFor(turn(2), 20);
});

test("one slow download serves all the work that's waiting for it", async (t) => {
  let downloads = 0;
  const tab = await open(t, match(0, "novice", []), () => sleep(3000, ++downloads));
  await tab.click(hintButton);
  await tab.waitFor(".hint", 10);
  await tab.waitFor(".ideas", 2);
  assert.deepEqual(await tab.texts(".hint p"), ["Hint: Sun trades Chiara → Nives → Marco."]);
  assert.equal(downloads, 1);
});
