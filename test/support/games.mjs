// Games for scripts to start from. A line is written as a player writes it, so "7/4" is square 7
// with stride 4, and "7/4 9/3" is two throws.

// What the browser's storage holds for a game on the deal of seed 1.
export function savedGame(mode, thrown) {
  const lines = thrown.split(" ").filter(Boolean).map((line) => line.split("/").map(Number));
  const throws = lines.map(([square, stride]) => ({ row: square - 1, stride }));
  return JSON.stringify({ mode, seed: 1, throws });
}

// The start of a game in which Gold takes B3 on turn 4, and nothing else is lifted. The page's tests
// have the same game in site/src/helpers/games.tests.
export function quietGame(throws) {
  return `7/3 9/3${" 1/3 9/3".repeat(9)}`.split(" ").slice(0, throws).join(" ");
}
