#!/usr/bin/env node
// A browser merges all the moves that come within a frame into one event, which a page test never
// does. Lane has to lay the same cells whether it hears of a bend move by move, or all at once.
import assert from "node:assert/strict";
import { withPage } from "./support/chromium.mjs";

const bend = [[400, 650], [400, 450], [700, 450], [700, 650]];

await withPage(async (tab) => {
  const mouse = (type, [x, y]) =>
    tab.send("Input.dispatchMouseEvent", { type, x, y, button: "left", clickCount: 1 });

  async function laneAlongBend(isMerged) {
    await mouse("mousePressed", bend[0]);
    await tab.run("window.moves = 0");
    if (isMerged) {
      // The moves pile up while the page is busy.
      const busy = tab.run("for (const end = Date.now() + 1000; Date.now() < end; );");
      await Promise.all([busy, ...bend.slice(1).map((point) => mouse("mouseMoved", point))]);
    } else {
      for (const point of bend.slice(1)) await mouse("mouseMoved", point);
    }

    await mouse("mouseReleased", bend.at(-1));
    console.log(`The page heard ${await tab.run("moves")} of the ${bend.length - 1} moves.`);
    const lane = await tab.run(`document.querySelector(".plan .lanes").getAttribute("d")`);
    await tab.run(`document.querySelector("[aria-label=Undo]").click()`);
    return lane;
  }

  await tab.run(`addEventListener("pointermove", () => window.moves++)`);
  await tab.run(`document.querySelector("[aria-label=Lane]").click()`);
  const slow = await laneAlongBend(false);
  assert.ok(slow, "no lane was laid");
  assert.ok((await laneAlongBend(true)) === slow, "the quick stroke laid a different lane");

  // A page that isn't served securely has no such method, and still has to paint.
  await tab.run("delete PointerEvent.prototype.getCoalescedEvents");
  assert.ok((await laneAlongBend(false)) === slow, "an insecure page laid a different lane");
});
