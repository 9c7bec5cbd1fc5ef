#!/usr/bin/env node
// Prints the page with backgrounds off, and checks that the parts of the number line and of the
// chart are on the paper. It's a script because a page test can't print.
import { closeBrowser, openTab } from "./support/browser.mjs";
import { printShapes } from "./support/paper.mjs";

// Each is a selector, and how many of them the opening page has.
const lineParts = [
  [".tick", 4],
  [".arrow.input-error", 1],
  [".arrow.input-error::after", 1],
  [".arrow.operation-error", 1],
  [".arrow.operation-error::after", 1],
  [".catchment", 1],
];

// Each is a selector, the property that colors it, and how many of them ten tenths have.
const chartParts = [
  [".point", "fill", 10],
  [".zero-line", "stroke", 1],
  [".picked-line", "stroke", 1],
  [".picked-point", "stroke", 1],
];

// These three run in the page. A canvas turns a color of any notation into red, green and blue.
function colorOf(selector, property) {
  const [plain, pseudo] = selector.split(/(?=::)/);
  const color = getComputedStyle(document.querySelector(plain), pseudo).getPropertyValue(property);
  const pen = new OffscreenCanvas(1, 1).getContext("2d");
  pen.fillStyle = `rgb(from ${color} r g b / 1)`;
  pen.fillRect(0, 0, 1, 1);
  return [...pen.getImageData(0, 0, 1, 1).data.slice(0, 3)];
}

// The width of a part of the number line depends on the paper, but its height doesn't.
function heightOf(selector) {
  const [plain, pseudo] = selector.split(/(?=::)/);
  return parseFloat(getComputedStyle(document.querySelector(plain), pseudo).height);
}

function sizeOf(selector) {
  const { width, height } = document.querySelector(selector).getBBox();
  return { width, height };
}

// A level line is as wide as the paper allows, so its width is left out.
const shapeOf = ({ width, height }) => (height === 0 ? "level" : `${Math.round(width)} wide`);

// Printing moves each edge to a whole pixel.
const isAsHigh = (rectangle, height) => Math.abs(rectangle.height - height) < 1;
const hasColor = (shape, color) => `${shape.color}` === `${color}`;

function expectCount(selector, found, wanted) {
  if (found === wanted) return;
  console.error(`${selector}: the paper has ${found}, and should have ${wanted}`);
  process.exitCode = 1;
}

const light = [{ name: "prefers-color-scheme", value: "light" }];

async function checkNumberLine() {
  const tab = await openTab("/", light);
  const { rectangles } = await printShapes(tab, "Letter");
  for (const [selector, wanted] of lineParts) {
    const color = await tab.run(colorOf, `.plot ${selector}`, "background-color");
    const height = await tab.run(heightOf, `.plot ${selector}`);
    const found = rectangles.filter((shape) => hasColor(shape, color) && isAsHigh(shape, height));
    expectCount(selector, found.length, wanted);
  }
}

async function checkChart() {
  const tab = await openTab("/?a=0&b=0.1&times=10&step=4", light);
  const { paths } = await printShapes(tab, "Letter");
  for (const [selector, paint, wanted] of chartParts) {
    const color = await tab.run(colorOf, `#chart ${selector}`, paint);
    const shape = shapeOf(await tab.run(sizeOf, `#chart ${selector}`));
    const found = paths.filter(
      (path) => path.paint === paint && hasColor(path, color) && shapeOf(path) === shape,
    );
    expectCount(selector, found.length, wanted);
  }
}

try {
  await checkNumberLine();
  await checkChart();
} finally {
  await closeBrowser();
}
