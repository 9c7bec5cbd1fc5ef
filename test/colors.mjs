#!/usr/bin/env node
// Checks that each mark that carries meaning stands out from what's behind it, in each set of
// colors that a person can choose. It's a script because a page test can't read a color.
import { closeBrowser, openTab } from "./support/browser.mjs";

// Each is a selector, the property that colors it, and the least contrast that it needs.
const marks = [
  [".cycle", "border-top-color", 3],
  ["#answer mark", "background-color", 1.05],
  ["#answer mark", "color", 3],
  [".axis", "border-top-color", 3],
  [".axis.crowded::after", "background-color", 1.2],
  [".tick", "background-color", 3],
  [".gap-mark", "background-color", 3],
  [".catchment", "background-color", 1.2],
  [".pin", "border-left-color", 3],
  [".pin span, .arrow span, .tick-label b", "color", 3],
  [".arrow", "background-color", 3],
  [".arrow::after", "background-color", 3],
  [".needle", "border-top-color", 3],
  [".point", "fill", 3],
  [".zero-line, .picked-line, .picked-point", "stroke", 3],
  [".graph :is(b, span, .end)", "color", 3],
  ["#step-list [aria-current]", "outline-color", 3],
];

// Its true answer repeats, and is so far from the computer's that the second line is crowded.
const address = "/?a=0.00004&op=divide&b=0.00009&times=2&step=1";

// This runs in the page. It lays the colors over each other on a canvas, as the browser does.
function findFaint(marks) {
  const pen = new OffscreenCanvas(1, 1).getContext("2d");
  const paint = (color) => {
    pen.fillStyle = color;
    pen.fillRect(0, 0, 1, 1);
  };
  const brightness = () => {
    const [red, green, blue] = pen.getImageData(0, 0, 1, 1).data;
    const light = (channel) => (channel / 255) ** 2.2;
    return 0.2126 * light(red) + 0.7152 * light(green) + 0.0722 * light(blue) + 0.05;
  };
  const paintDownTo = (element) => {
    if (!element) return paint("white");
    paintDownTo(element.parentElement);
    paint(getComputedStyle(element).backgroundColor);
  };

  return marks.flatMap(([selector, property, least]) => {
    const [plain, pseudo] = selector.split(/(?=::)/);
    const contrasts = [...document.querySelectorAll(plain)].map((element) => {
      if (!element.checkVisibility({ opacityProperty: true, visibilityProperty: true })) return 1;
      paintDownTo(property === "background-color" ? element.parentElement : element);
      const behind = brightness();
      paint(getComputedStyle(element, pseudo).getPropertyValue(property));
      return Math.max(brightness() / behind, behind / brightness());
    });
    if (contrasts.length === 0) return [`nothing matches ${selector}`];
    const worst = Math.min(...contrasts);
    return worst >= least ? [] : [`${selector} has a contrast of ${worst.toFixed(2)}`];
  });
}

async function faintMarksIn(scheme, forced) {
  const tab = await openTab(address, [
    { name: "prefers-color-scheme", value: scheme },
    { name: "forced-colors", value: forced },
  ]);
  await tab.run(() => document.querySelector("#close-up [aria-label='Show all']").click());
  await tab.waitFor(".gap-mark");
  return tab.run(findFaint, marks);
}

try {
  for (const scheme of ["light", "dark"]) {
    for (const forced of ["none", "active"]) {
      for (const fault of await faintMarksIn(scheme, forced)) {
        console.error(`${scheme}${forced === "active" ? ", high contrast" : ""}: ${fault}`);
        process.exitCode = 1;
      }
    }
  }
} finally {
  await closeBrowser();
}
