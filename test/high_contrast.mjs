#!/usr/bin/env node
// Looks at the built page in high contrast, with a light theme and with a dark one.
import assert from "node:assert/strict";
import { after, beforeEach, describe, test } from "node:test";
import { readable, shades, unreadable } from "./support/ink.mjs";
import { openPage } from "./support/page.mjs";
import { attempt, example, save } from "./support/saves.mjs";

const page = await openPage(process.env.SITE);
after(() => page.close());

const tie = example("result", "9 + 8", "ties_up");
const show = (screen) => page.click("[role=tab]", screen);

async function expectReadable(selector) {
  assert.deepEqual(await unreadable(page, selector), []);
}

async function expectBinary(kept, rest) {
  assert.deepEqual(await page.texts(".binary .mono, .binary mark"), [kept + rest, rest]);
  await expectReadable(".binary");

  // A bar stands between the bits that fit and the rest.
  const [mark] = await page.boxes(".binary mark");
  const [bar] = await shades(page, [{ ...mark, width: 2 }]);
  assert.ok(bar.lightest / bar.darkest >= readable, "nothing sets the last bits apart");
}

for (const theme of ["light", "dark"]) describe(theme, { timeout: 300_000 }, () => {
  beforeEach(async () => {
    await page.setColors(theme);
    await page.load(save([], tie));
  });

  test("the explanation of 9 + 8 shows 10001, with the last 1 set apart", async () => {
    await page.load(save([attempt(tie, 16)]));
    await expectBinary("1000", "1");
  });

  test("the workbench shows 16 + 1.5 as 10001.1, with the last 1.1 set apart", async () => {
    await show("Workbench");
    await page.click("button", "Remove a step");
    await page.choose("First number", "16");
    await page.choose("Second number", "1.5");
    await expectBinary("1000", "1.1");
  });

  test("every card on the workbench can be read, whichever is chosen", async () => {
    const cards = [
      ["Breaking ties upward", "20", "4 too high"],
      ["Chopping", "16", "gets away with it"],
      ["Rounding only at the end", "18", "2 too high"],
      ["Assuming even spacing", "16", "gets away with it"],
    ];
    await show("Workbench");
    for (const [chosen, [name]] of cards.entries()) {
      await page.click(".result", name);
      assert.deepEqual(await page.texts("button.result > *"), cards.flat());
      await expectReadable(".results");
      await page.hover("h1");
      await expectReadable(".results");

      // Only the chosen card is filled, so that it stands out from the first, which is no button.
      const corners = (await page.boxes(".result"))
        .map(({ x, y, width }) => ({ x: x + width - 12, y: y + 8, width: 2, height: 2 }));
      const [plain, ...fills] = (await shades(page, corners)).map((it) => it.darkest);
      assert.deepEqual(
        fills.map((fill) => Math.max(fill / plain, plain / fill) >= readable),
        cards.map((_, index) => index === chosen),
      );
    }
  });
});
