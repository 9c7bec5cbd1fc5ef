#!/usr/bin/env node
// Times the two examples that repeat, and the largest runs that the limits allow, in the built page.
// It counts the page's own processor time, which other tests that run beside it don't add to.
import { closeBrowser, openTab } from "./support/browser.mjs";

// These 1,100 digits have no pattern that would make a fraction of them reduce.
const longest = `.${`${7n ** 1400n}`.slice(0, 1099)}7e-999`;
const inDoubles = (op, b) => `/?a=${longest}&op=${op}&b=${b}&scale=11&precision=52`;

// These two run in the page.
function clickExample(title) {
  [...document.querySelectorAll("nav a")].find((link) => link.textContent === title).click();
}

function typeTimes(times) {
  const box = document.querySelector(".times-field input");
  box.value = times;
  box.dispatchEvent(new Event("input", { bubbles: true }));
}

// Each has a name, an address, what's done there, the points to expect, and the most seconds.
const runs = [
  ["Ten tenths", "/", [clickExample, "Ten tenths"], 10, 1],
  ["Stuck", "/", [clickExample, "Stuck"], 1000, 1],
  ["The largest sum", inDoubles("add", longest), [typeTimes, 1000], 1000, 15],
  ["The largest product", inDoubles("multiply", "0.9997"), [typeTimes, 1000], 1000, 15],
  ["The largest quotient", inDoubles("divide", "9.9997"), [typeTimes, 1000], 1000, 15],
];

try {
  for (const [name, address, action, points, mostSeconds] of runs) {
    const tab = await openTab(address);
    await tab.call("Performance.enable", { timeDomain: "threadTicks" });
    await tab.run(...action);
    await tab.waitFor("#step-list mark");
    await tab.run(() => new Promise((done) => requestAnimationFrame(() => setTimeout(done))));
    const { metrics } = await tab.call("Performance.getMetrics");
    const seconds = metrics.find((metric) => metric.name === "TaskDuration").value;
    const drawn = await tab.run(() => document.querySelectorAll("#chart .point").length);
    console.log(`${name}: ${drawn} points in ${seconds.toFixed(2)} s`);
    if (drawn !== points || seconds >= mostSeconds) {
      console.error(`${name} should have ${points} points, in under ${mostSeconds} s`);
      process.exitCode = 1;
    }
  }
} finally {
  await closeBrowser();
}
