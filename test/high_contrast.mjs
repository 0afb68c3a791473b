#!/usr/bin/env node
// Looks at the built page in high contrast, with a light theme and with a dark one.
import assert from "node:assert/strict";
import { after, beforeEach, describe, test } from "node:test";
import { readable, shades, unreadable } from "./support/ink.mjs";
import { openPage } from "./support/page.mjs";
import { attempt, example, save } from "./support/saves.mjs";

const page = await openPage(process.env.SITE);
after(() => page.close());

const tie = example("result", "9 + 8", "ties_up");
const order = example("order", "(36 − 3) − 18", "even_spacing");
const overflow = example("result", "(64 + 64) − 16", "chopping", "overflow");
const cancellation = example("result", "(1.5 × 1.75) − 2.5", "ties_up", "cancellation");

// Three right answers rule out each belief.
const firstRound = [
  attempt(tie, 16),
  attempt(example("result", "16 + 1.5", "chopping"), 18),
  attempt(example("result", "(16 + 1) + 1", "round_at_end"), 16),
  attempt(example("result", "16 − 1", "even_spacing"), 15),
].flatMap((it) => [it, it, it]);

// A tab is narrower under the pointer, which would move its letters while they're being measured.
async function show(screen) {
  await page.click("[role=tab]", screen);
  await page.hover("h1");
}

// The kinds of thing that the page can show. `shows` selects what each scene is there for.
const scenes = [
  { shows: "button:disabled" },
  { shows: ".pin.picked", clicks: [["#line"], ["summary"]] },
  { shows: ".verdict.right", saved: save([attempt(tie, 16)]) },
  { shows: ".yours", saved: save([attempt(tie, 18), attempt(tie, 18), attempt(tie, 12)]) },
  { shows: "input:checked", saved: save([], order), clicks: [["label", "Order B"]] },
  { shows: "label.wrong", saved: save([attempt(order, "neither")]) },
  { shows: ".follow-up", saved: save([attempt(tie, 18)], tie) },
  { shows: ".finished", saved: save(firstRound) },
  { shows: ".second-round", saved: save([...firstRound, attempt(overflow, 112)]) },
  { shows: ".fused", saved: save([...firstRound, attempt(cancellation, 0.125)]) },
  { shows: ".unreadable", saved: "damaged" },
  { shows: "dialog[open]", saved: save(firstRound), clicks: [["button", "Start over"]] },
  { shows: ".differs[aria-pressed=true]", screen: "Workbench" },
  { shows: ".tools :disabled", screen: "Workbench", clicks: [["button", "Remove a step"]] },
  { shows: ".stretch :hover", screen: "The format", clicks: [[".stretch button", "1.625"]] },
  { shows: ".bit:hover", screen: "The format", clicks: [[".bit", "0"]] },
  { shows: ".sheet .faint", screen: "History" },
  {
    shows: "td .danger",
    saved: save([...firstRound, ...firstRound, attempt(overflow, 112), attempt(tie, 12)]),
    screen: "History",
  },
];

const middle = ({ x, y, width, height }) => ({ x: x + width / 2, y: y + height / 2 });
const firstDash = ({ x, y, width }) => ({ x: x + width / 2, y: y + 1.5 });

// What each of the legend's keys stands for on the line, and where on each to compare them.
const meanings = {
  "even: last bit 0": [".dot.even", middle],
  "odd: last bit 1": [".dot:not(.even)", middle],
  "exact result, before rounding": [".lane .exact", middle],
  "true total": [".true-total", firstDash],
};

async function expectReadable(selector) {
  assert.deepEqual(await unreadable(page, selector), []);
}

const contrast = (one, other) => Math.max(one / other, other / one);

// How bright the page is at each of these points.
async function brightness(points) {
  const dots = points.map(({ x, y }) => ({ x: x - 0.25, y: y - 0.25, width: 0.5, height: 0.5 }));
  return (await shades(page, dots)).map((it) => it.darkest);
}

async function keysUnlikeTheLine() {
  const [line] = await page.boxes("#line");
  const boxes = await page.boxes(".legend i");
  const keys = (await page.texts(".legend li:has(i)")).map(async (words, index) => {
    const [selector, spot] = meanings[words];
    const inSight = (await page.boxes(selector))
      .filter((it) => it.height >= 8 && it.x > line.x && it.right < line.right);
    return { words, points: [boxes[index], ...inSight].map(spot) };
  });

  const found = await Promise.all(keys);
  const all = await brightness(found.flatMap((it) => it.points));
  return found.filter(({ points }) => {
    // A working may be drawn over a few of them.
    const [key, ...drawn] = all.splice(0, points.length);
    return drawn.filter((it) => contrast(it, key) < 1.5).length <= drawn.length / 2;
  }).map((it) => it.words);
}

async function expectBinary(kept, rest) {
  assert.deepEqual(await page.texts(".binary .mono, .binary mark"), [kept + rest, rest]);
  await expectReadable(".binary");

  // A bar stands between the bits that fit and the rest.
  const [mark] = await page.boxes(".binary mark");
  const [bar] = await shades(page, [{ ...mark, width: 2 }]);
  assert.ok(bar.lightest / bar.darkest >= readable, "nothing sets the last bits apart");
}

for (const theme of ["light", "dark"]) describe(theme, { timeout: 300_000 }, () => {
  beforeEach(async () => {
    await page.setTheme(theme);
    await page.load(save([], tie));
    await page.hover("h1");
  });

  test("the explanation of 9 + 8 shows 10001, with the last 1 set apart", async () => {
    await page.load(save([attempt(tie, 16)]));
    await expectBinary("1000", "1");
  });

  test("the workbench shows 16 + 1.5 as 10001.1, with the last 1.1 set apart", async () => {
    await show("Workbench");
    await page.click("button", "Remove a step");
    await page.choose("First number", "16");
    await page.choose("Second number", "1.5");
    await expectBinary("1000", "1.1");
  });

  test("every card on the workbench can be read, whichever is chosen", async () => {
    const cards = [
      ["Breaking ties upward", "20", "4 too high"],
      ["Chopping", "16", "gets away with it"],
      ["Rounding only at the end", "18", "2 too high"],
      ["Assuming even spacing", "16", "gets away with it"],
    ];
    await show("Workbench");
    for (const [chosen, [name]] of cards.entries()) {
      await page.click(".result", name);
      assert.deepEqual(await page.texts("button.result > *"), cards.flat());
      await expectReadable(".results");
      await page.hover("h1");
      await expectReadable(".results");

      // Only the chosen card is filled, so that it stands out from the first, which is no button.
      const boxes = await page.boxes(".result");
      const corners = boxes.map((it) => ({ x: it.right - 10, y: it.y + 10 }));
      const [plain, ...fills] = await brightness(corners);
      assert.deepEqual(
        fills.map((fill) => contrast(fill, plain) >= readable),
        cards.map((_, index) => index === chosen),
      );
    }
  });

  test("the legend's even dot is filled and its odd dot is hollow, on each screen", async () => {
    for (const screen of ["Drill", "Workbench", "The format"]) {
      await show(screen);
      const [even, odd] = await page.boxes(".legend i");
      const beside = { x: even.x - 4, y: even.y };
      const [paper, ...insides] = await brightness([beside, middle(even), middle(odd)]);
      assert.ok(contrast(insides[0], paper) >= readable, `${screen}: even isn't filled`);
      assert.equal(insides[1], paper, `${screen}: odd isn't hollow`);
      const [ring] = await shades(page, [odd]);
      assert.ok(ring.lightest / ring.darkest >= readable, `${screen}: odd has no outline`);
    }
  });

  for (const { shows, saved, screen, clicks = [] } of scenes) {
    test(`with ${shows}, all text can be read, and the legend matches the line`, async () => {
      if (saved) await page.load(saved);
      if (screen) await show(screen);
      for (const target of clicks) await page.click(...target);
      assert.notDeepEqual(await page.boxes(shows), []);

      // The rest of the page is meant to be dim behind a dialog.
      await expectReadable(shows.startsWith("dialog") ? shows : "body");
      assert.deepEqual(await keysUnlikeTheLine(), []);
    });
  }
});
