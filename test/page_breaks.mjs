#!/usr/bin/env node
// Prints the page on A4 and on Letter, and checks that its page breaks spoil nothing.
import { closeBrowser, openTab } from "./support/browser.mjs";
import { hasArea, intersection, papers, printText } from "./support/paper.mjs";

const squeeze = (text) => text.replace(/\s/g, "");
const withTimes = (query, times) => query.replace(/times=\d+/, `times=${times}`);

// Other fonts and other numbers move the breaks. So these pages are pushed down the paper a little
// at a time, until a break has come at every part of them. The second has long numbers, and a
// second line.
const pushed = [
  ["/?times=2", "A4"],
  ["/?a=1.0000000000000001e-20&op=subtract&b=1e-20&times=3&step=1&scale=11&precision=52", "Letter"],
];
const [pageHeight, pushBy] = [1050, 50];

// These run in the page.
const examples = () => [...document.querySelectorAll("nav a")].map((link) => link.search);
const pushDown = (pixels) => (document.querySelector("header").style.paddingTop = `${pixels}px`);

// The brackets around repeating digits aren't drawn.
function doublingsOnScreen() {
  return [...document.querySelectorAll("#doublings li")].map((doubling) => {
    const drawn = doubling.cloneNode(true);
    for (const bracket of drawn.querySelectorAll(".bracket")) bracket.remove();
    return drawn.textContent;
  });
}

function overlaps(pages) {
  return pages.flatMap((pieces, page) =>
    pieces.flatMap((piece, at) =>
      pieces
        .slice(0, at)
        .filter((earlier) => hasArea(intersection(piece, earlier)))
        .map((earlier) => `on page ${page + 1}, "${piece.text}" is over "${earlier.text}"`),
    ),
  );
}

function cutDoublings(pages, doublings) {
  const texts = pages.map((pieces) => squeeze(pieces.map((piece) => piece.text).join("")));
  return doublings
    .filter((doubling) => !texts.some((text) => text.includes(squeeze(doubling))))
    .map((doubling) => `no page has all of the doubling "${doubling}"`);
}

// Tick D's row is the last in its table, and its bits are the last thing in that row.
function ledgerTooHigh(pages, lastBits) {
  const pieces = pages.flatMap((found, page) => found.map((piece) => ({ ...piece, page })));
  const title = pieces.findLast((piece) => piece.text === "True answer");
  const value = pieces.slice(pieces.indexOf(title)).find((piece) => piece.text === "0.5");
  const letter = pieces.findLast((piece) => piece.text === "D");
  let [row, text] = [[letter], ""];
  for (let at = pieces.indexOf(letter) + 1; !text.endsWith(lastBits); at++) {
    row.push(pieces[at]);
    text += squeeze(pieces[at].text);
  }
  const isBelow = (a, b) => a.page > b.page || (a.page === b.page && a.top < b.bottom);
  return [title, value]
    .filter((piece) => !row.every((cell) => isBelow(piece, cell)))
    .map((piece) => `"${piece.text}" isn't below all of tick D's row`);
}

function report(name, faults) {
  if (faults.length === 0) return;
  console.error(`${name}: ${faults[0]}, and ${faults.length - 1} more`);
  process.exitCode = 1;
}

async function check(tab, paper, name) {
  const pages = await printText(tab, paper);
  report(`${name} on ${paper}`, overlaps(pages));
  report(`${name} on ${paper}`, cutDoublings(pages, await tab.run(doublingsOnScreen)));
  return pages;
}

try {
  for (const [address, paper] of [
    ["/?a=0.1&op=add&b=0.2&times=2&scale=11&precision=52", "A4"],
    ["/?times=2", "Letter"],
  ]) {
    const tab = await openTab(address);
    const bits = await tab.run(() => [...document.querySelectorAll("td .bits")].at(-1).textContent);
    report(`${address} on ${paper}`, ledgerTooHigh(await check(tab, paper, address), squeeze(bits)));
  }

  for (const example of await (await openTab("/")).run(examples)) {
    for (const query of [example, withTimes(example, 2), withTimes(example, 3)]) {
      const address = `/${query}`;
      const tab = await openTab(address);
      for (const paper in papers) await check(tab, paper, address);
      await tab.call("Page.close");
    }
  }

  for (const [address, paper] of pushed) {
    const tab = await openTab(address);
    for (let pixels = 0; pixels < pageHeight; pixels += pushBy) {
      await tab.run(pushDown, pixels);
      await check(tab, paper, `${address}, pushed down ${pixels} pixels,`);
    }
  }
} finally {
  await closeBrowser();
}
