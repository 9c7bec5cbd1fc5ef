#!/usr/bin/env node
// Prints the opening page with backgrounds off, and checks that the number line's parts are on the
// paper. It's a script because a page test can't print.
import { inflateSync } from "node:zlib";
import { closeBrowser, openTab } from "./support/browser.mjs";

// Each is a selector, and how many of them the opening page has.
const parts = [
  [".tick", 4],
  [".arrow.input-error", 1],
  [".arrow.input-error::after", 1],
  [".arrow.operation-error", 1],
  [".arrow.operation-error::after", 1],
  [".catchment", 1],
];

// This runs in the page. A part's width depends on the paper, but its height and color don't.
function lookOf(selector) {
  const [plain, pseudo] = selector.split(/(?=::)/);
  const style = getComputedStyle(document.querySelector(`.plot ${plain}`), pseudo);
  const pen = new OffscreenCanvas(1, 1).getContext("2d");
  pen.fillStyle = `rgb(from ${style.backgroundColor} r g b / 1)`;
  pen.fillRect(0, 0, 1, 1);
  const [red, green, blue] = pen.getImageData(0, 0, 1, 1).data;
  return { height: parseFloat(style.height), color: [red, green, blue] };
}

// A PDF keeps its drawing in compressed streams, where "R G B rg" picks a color, and
// "X Y WIDTH HEIGHT re" and then "f" fill a rectangle. Chromium writes those sizes in CSS pixels.
function filledRectangles(pdf) {
  const streams = pdf.toString("latin1").matchAll(/FlateDecode[^>]*>> stream\n(.*?)\nendstream/gs);
  const rectangles = [];
  for (const [, packed] of streams) {
    const drawing = inflateSync(Buffer.from(packed, "latin1")).toString("latin1");
    let color = [0, 0, 0];
    for (const step of drawing.matchAll(/(\S+) (\S+) (\S+) rg$|(\S+) (\S+) re\nf$/gm)) {
      if (step[1]) color = step.slice(1, 4).map((share) => Math.round(share * 255));
      else if (Number(step[4]) > 0) rectangles.push({ height: Number(step[5]), color });
    }
  }
  return rectangles;
}

// Printing moves each edge to a whole pixel.
const isAlike = (a, b) => Math.abs(a.height - b.height) < 1 && `${a.color}` === `${b.color}`;

try {
  const tab = await openTab("/", [{ name: "prefers-color-scheme", value: "light" }]);
  const { data } = await tab.call("Page.printToPDF", { printBackground: false });
  const printed = filledRectangles(Buffer.from(data, "base64"));
  for (const [selector, wanted] of parts) {
    const look = await tab.run(lookOf, selector);
    const found = printed.filter((rectangle) => isAlike(rectangle, look)).length;
    if (found !== wanted) {
      console.error(`${selector}: the paper has ${found}, and should have ${wanted}`);
      process.exitCode = 1;
    }
  }
} finally {
  await closeBrowser();
}
