#!/usr/bin/env node
// Prints the page with backgrounds off, and checks that the parts of the number line and of the
// chart are on the paper. It's a script because a page test can't print.
import { inflateSync } from "node:zlib";
import { closeBrowser, openTab } from "./support/browser.mjs";

// Each is a selector, and how many of them the opening page has.
const parts = [
  [".tick", 4],
  [".arrow.input-error", 1],
  [".arrow.input-error::after", 1],
  [".arrow.operation-error", 1],
  [".arrow.operation-error::after", 1],
  [".catchment", 1],
];

// Each is a selector, the property that colors it, and how many of them ten tenths have.
const chartParts = [
  [".point", "fill", 10],
  [".zero-line", "stroke", 1],
  [".picked-line", "stroke", 1],
  [".picked-point", "stroke", 1],
];

// This runs in the page. A part's width depends on the paper, but its height and color don't.
function lookOf(selector) {
  const [plain, pseudo] = selector.split(/(?=::)/);
  const style = getComputedStyle(document.querySelector(`.plot ${plain}`), pseudo);
  const pen = new OffscreenCanvas(1, 1).getContext("2d");
  pen.fillStyle = `rgb(from ${style.backgroundColor} r g b / 1)`;
  pen.fillRect(0, 0, 1, 1);
  const [red, green, blue] = pen.getImageData(0, 0, 1, 1).data;
  return { height: parseFloat(style.height), color: [red, green, blue] };
}

// This runs in the page too. A part of the chart is known by its color and its shape.
function shapeOf(selector, property) {
  const part = document.querySelector(`#chart ${selector}`);
  const pen = new OffscreenCanvas(1, 1).getContext("2d");
  pen.fillStyle = getComputedStyle(part)[property];
  pen.fillRect(0, 0, 1, 1);
  const { width, height } = part.getBBox();
  const shape = height === 0 ? "level" : `${Math.round(width)} wide`;
  return `${property} ${shape} ${pen.getImageData(0, 0, 1, 1).data.slice(0, 3)}`;
}

// A PDF keeps its drawing in compressed streams.
async function print(tab) {
  const { data } = await tab.call("Page.printToPDF", { printBackground: false });
  const streams = atob(data).matchAll(/FlateDecode[^>]*>> stream\n(.*?)\nendstream/gs);
  const unpack = (packed) => inflateSync(Buffer.from(packed, "latin1")).toString("latin1");
  return [...streams].map(([, packed]) => unpack(packed));
}

// There "R G B rg" picks a color, and "X Y WIDTH HEIGHT re" and then "f" fill a rectangle.
// Chromium writes those sizes in CSS pixels.
function filledRectangles(drawings) {
  const rectangles = [];
  for (const drawing of drawings) {
    let color = [0, 0, 0];
    for (const step of drawing.matchAll(/(\S+) (\S+) (\S+) rg$|(\S+) (\S+) re\nf$/gm)) {
      if (step[1]) color = step.slice(1, 4).map((share) => Math.round(share * 255));
      else if (Number(step[4]) > 0) rectangles.push({ height: Number(step[5]), color });
    }
  }
  return rectangles;
}

const spread = (places) => Math.max(...places) - Math.min(...places);

// A path starts with "X Y m", goes on by "l" for a line or "c" for a curve, and ends with "f" to
// fill it or "S" to stroke it. Dotted lines, which set their pattern with "d", are left out.
function solidPaths(drawings) {
  const paths = [];
  let color, isDotted;
  const steps = /(\S+) (\S+) (\S+) rg$|^(.* m\n(?:.* [lc]\n)+)(?:h\n)?([fS])$|\] \S+ (d)$/gm;
  for (const step of drawings.join("\n").matchAll(steps)) {
    if (step[1]) color = step.slice(1, 4).map((share) => Math.round(share * 255));
    else if (step[6]) isDotted = true;
    else {
      const corners = [...step[4].matchAll(/(\S+) (\S+) [mlc]$/gm)];
      const [width, height] = [1, 2].map((axis) => spread(corners.map((corner) => corner[axis])));
      const shape = height === 0 ? "level" : `${Math.round(width)} wide`;
      if (!isDotted) paths.push(`${step[5] === "f" ? "fill" : "stroke"} ${shape} ${color}`);
      isDotted = false;
    }
  }
  return paths;
}

// Printing moves each edge to a whole pixel.
const isAlike = (a, b) => Math.abs(a.height - b.height) < 1 && `${a.color}` === `${b.color}`;

function expectCount(selector, found, wanted) {
  if (found === wanted) return;
  console.error(`${selector}: the paper has ${found}, and should have ${wanted}`);
  process.exitCode = 1;
}

try {
  const light = [{ name: "prefers-color-scheme", value: "light" }];
  const opening = await openTab("/", light);
  const rectangles = filledRectangles(await print(opening));
  for (const [selector, wanted] of parts) {
    const look = await opening.run(lookOf, selector);
    expectCount(selector, rectangles.filter((printed) => isAlike(printed, look)).length, wanted);
  }

  const run = await openTab("/?a=0&b=0.1&times=10&step=4", light);
  const paths = solidPaths(await print(run));
  for (const [selector, property, wanted] of chartParts) {
    const shape = await run.run(shapeOf, selector, property);
    expectCount(selector, paths.filter((printed) => printed === shape).length, wanted);
  }
} finally {
  await closeBrowser();
}
