// Writes saved drills, from sums as the page shows them.
const values = [0];
for (const gap of [0.125, 0.125, 0.25, 0.5, 1, 2, 4, 8]) {
  for (let step = 0; step < 8; step++) values.push(values.at(-1) + gap);
}

const tiny = (word) => ({ code: values.indexOf(Number(word)) });
const operators = { "+": "plus", "−": "minus", "×": "times" };
const step = ([symbol, word]) => symbol && { operator: operators[symbol], operand: tiny(word) };

export function example(kind, text, target, edge) {
  const words = text.replace(/[()]/g, "").split(" ");
  const sum = { start: tiny(words[0]), first: step(words.slice(1)), second: step(words.slice(3)) };
  return { question: { kind, sum }, target, edge };
}

// `given` is a number, or the name of an order.
export function attempt(example, given) {
  return { example, answer: typeof given === "number" ? { number: 8 * given } : { choice: given } };
}

// With no open question, the last attempt is explained.
export const save = (attempts, open = null) => JSON.stringify({ attempts, open });
