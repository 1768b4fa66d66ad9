// The downloads, saved matches and steps that the scripts share.
export const comes = () => true;
export const fails = () => false;
export const stalls = () => new Promise(() => {});

// Reads a pole such as "orso b3", or a chain such as "nives dario".
function move(text) {
  const [guest, square] = text.split(" ");
  if (!/\d/.test(square)) return { trade: text.split(" ") };
  return { pole: [guest, { lane: "abcdef".indexOf(square[0]), row: Number(square[1]) - 1 }] };
}

export function match(deal, level, moves) {
  const rival = level === "friend" ? level : { computer: [level, "moon"] };
  return { ongoing: { start: { deal }, rival, seed: 7, moves: moves.map(move) } };
}

// These deals are the figures of Alba, Bruno, Chiara and Dario.
export const [jesterFoxLionHeron, lionHeronJesterFox] = [2, 8];

export const turn = (number) => `.chronicle li:nth-last-child(${number})`;
export const hintButton = ".tools button:last-child:enabled";

export async function pole(tab, guest, square) {
  await tab.click(`#guest-${guest}.commanded`);
  await tab.click(`[aria-label="Pole to ${square}"]`);
}
