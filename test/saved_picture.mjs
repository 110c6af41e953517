#!/usr/bin/env node
// Opens the saved picture by itself, and reads the pixels that Chromium draws.
import assert from "node:assert/strict";
import { existsSync } from "node:fs";
import { join } from "node:path";
import { pathToFileURL } from "node:url";
import { until, withPage } from "./support/chromium.mjs";

const windows = [[1920, 940], [600, 1000], [1800, 300], [800, 800]];

// Runs in the browser. Counts the pixels outside the frame that aren't white, and those inside it
// that aren't as on the page. The frame's own edge may fall within a pixel, so it's left out.
async function compare(filePng, pagePng, { left, top, right, bottom }) {
  const [file, page] = await Promise.all(
    [filePng, pagePng].map(async (png) => {
      const image = await createImageBitmap(new Blob([Uint8Array.fromBase64(png)]));
      const pen = new OffscreenCanvas(image.width, image.height).getContext("2d");
      pen.drawImage(image, 0, 0);
      return pen.getImageData(0, 0, image.width, image.height);
    }),
  );

  const counts = { outside: 0, changed: 0 };
  for (let at = 0; at < file.data.length; at += 4) {
    const [x, y] = [(at / 4) % file.width, Math.floor(at / 4 / file.width)];
    const depth = Math.min(x - left, right - x - 1, y - top, bottom - y - 1);
    const colors = [at, at + 1, at + 2];
    if (depth <= -1 && colors.some((i) => file.data[i] !== 255)) counts.outside++;
    if (depth >= 0 && colors.some((i) => file.data[i] !== page.data[i])) counts.changed++;
  }

  return counts;
}

await withPage(async (tab) => {
  const click = (label) =>
    tab.run(`[...document.querySelectorAll("button")]
      .find((it) => it.innerText === "${label}").click()`);
  const screenshot = async () => (await tab.send("Page.captureScreenshot")).data;

  const file = join(tab.folder, "djenne-market-day.svg");
  await tab.send("Browser.setDownloadBehavior", { behavior: "allow", downloadPath: tab.folder });
  await click("Paint for me");
  await until(() => tab.run(`document.querySelectorAll(".pitch").length >= 8`));
  await click("Stop");
  await click("Save picture");
  await until(() => existsSync(file));

  const page = await tab.run("location.href");
  for (const [width, height] of windows) {
    const zoom = Math.min(width / 8, height / 5);
    const [left, top] = [(width - 8 * zoom) / 2, (height - 5 * zoom) / 2];
    const frame = { left, top, right: width - left, bottom: height - top };
    await tab.resize(width, height);
    await tab.visit(pathToFileURL(file).href);
    const fromFile = await screenshot();

    // The page's own picture is stretched over the window, so that it has the same frame.
    await tab.send("Emulation.setEmulatedMedia", {
      features: [{ name: "prefers-reduced-motion", value: "reduce" }],
    });
    await tab.visit(page);
    await tab.run(`document.documentElement.style.cssText = "overflow: hidden; scrollbar-gutter: auto";
      picture.style.cssText =
        "position: fixed; inset: 0; height: 100%; z-index: 9; background: white"`);
    const shots = JSON.stringify([fromFile, await screenshot(), frame]);
    const counts = await tab.run(`(${compare})(...${shots})`);
    assert.deepEqual({ width, height, ...counts }, { width, height, outside: 0, changed: 0 });
  }
});
