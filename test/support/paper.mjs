// Prints a tab with backgrounds off, and reads back its text or its shapes. It knows just as much
// of PDF as Chromium writes: one operator to a line, with each font and form named by its object's
// number.
import { inflateSync } from "node:zlib";

// These are in inches.
export const papers = {
  A4: { paperWidth: 8.27, paperHeight: 11.69 },
  Letter: { paperWidth: 8.5, paperHeight: 11 },
};

// How high a line of letters is, and how far they hang below it, as shares of the font's size.
const [height, descent] = [0.95, 0.2];

// Returns the body of each object in the PDF, by its number.
async function print(tab, paper) {
  const { data } = await tab.call("Page.printToPDF", { printBackground: false, ...papers[paper] });
  const found = atob(data).matchAll(/^(\d+) 0 obj\n(.*?)\nendobj$/gms);
  return new Map([...found].map(([, number, body]) => [number, body]));
}

// Returns the pages in order. Each lists its pieces of text in the order that they're drawn, with
// their edges in points from the page's bottom left corner.
export async function printText(tab, paper) {
  const objects = await print(tab, paper);
  const fonts = new Map();
  const pdf = {
    linked: (body, key) => objects.get(body.match(`/${key} \\[?(\\d+) 0 R`)[1]),
    named: (name) => objects.get(name.slice("/F".length)),
    font: (name) => fonts.get(name) ?? fonts.set(name, readFont(pdf, pdf.named(name))).get(name),
  };
  const everywhere = { left: -Infinity, right: Infinity, bottom: -Infinity, top: Infinity };
  const start = { matrix: [1, 0, 0, 1, 0, 0], clip: everywhere };
  return [...objects.values()]
    .filter((body) => body.startsWith("<</Type /Page\n"))
    .map((page) => readText(pdf, pdf.linked(page, "Contents"), start));
}

// Returns the filled rectangles and the solid paths of all the pages, with sizes in CSS pixels.
export async function printShapes(tab, paper) {
  const objects = await print(tab, paper);
  const drawings = [...objects.values()].filter(isPacked).map(unpack);
  return { rectangles: filledRectangles(drawings), paths: solidPaths(drawings) };
}

export function intersection(a, b) {
  return {
    left: Math.max(a.left, b.left),
    right: Math.min(a.right, b.right),
    bottom: Math.max(a.bottom, b.bottom),
    top: Math.min(a.top, b.top),
  };
}

// Whether a box is more than a hair wide and high.
export const hasArea = (box) => box.right - box.left > 1 && box.top - box.bottom > 1;

// A PDF keeps its drawing in compressed streams.
const isPacked = (body) => body.split("stream\n", 1)[0].includes("/FlateDecode");

function unpack(body) {
  const [, stream] = body.match(/stream\n(.*)$/s);
  if (!isPacked(body)) return stream;
  return inflateSync(Buffer.from(stream, "latin1")).toString("latin1");
}

const hex = (digits) => parseInt(digits, 16);

// Returns the text and the width of each glyph in a string of hex digits.
function readFont(pdf, font) {
  const letters = new Map();
  const table = unpack(pdf.linked(font, "ToUnicode")).split("endcodespacerange")[1];
  for (const [, first, last = first, text] of table.matchAll(/^<(\w+)> (?:<(\w+)> )?<(\w+)>$/gm)) {
    for (let glyph = hex(first); glyph <= hex(last); glyph++) {
      const codes = text.match(/..../g).map((code) => hex(code) + glyph - hex(first));
      letters.set(glyph, String.fromCharCode(...codes));
    }
  }

  const isDrawn = font.includes("/Type3");
  const widthOf = isDrawn ? drawnWidths(font) : widths(pdf.linked(font, "DescendantFonts"));
  return (digits) =>
    digits
      .match(isDrawn ? /../g : /..../g)
      .map((glyph) => ({ text: letters.get(hex(glyph)) ?? "", width: widthOf(hex(glyph)) }));
}

// A font that Chromium has made bold itself has a plain list of widths.
function drawnWidths(font) {
  const unit = font.match(/\/FontMatrix \[(\S+)/)[1];
  const listed = font.match(/\/Widths \[(.*?)\]/)[1].split(" ");
  return (glyph) => listed[glyph] * unit;
}

// Any other has "FIRST [WIDTH WIDTH …]" or "FIRST LAST WIDTH", in thousandths, and a default.
function widths(font) {
  const listed = new Map();
  const groups = font.match(/\/W \[(.*)\]/)?.[1].matchAll(/(\d+) (?:\[(.*?)\]|(\d+) (\S+))/g) ?? [];
  for (const [, first, each, last, shared] of groups) {
    const group = each?.split(" ") ?? Array(last - first + 1).fill(shared);
    group.forEach((width, at) => listed.set(Number(first) + at, width));
  }
  const usual = font.match(/\/DW ([\d.]+)/)[1];
  return (glyph) => (listed.get(glyph) ?? usual) / 1000;
}

function within([a, b, c, d, x, y], [e, f, g, h, left, up]) {
  const turn = (across, along) => [across * e + along * g, across * f + along * h];
  return [...turn(a, b), ...turn(c, d), turn(x, y)[0] + left, turn(x, y)[1] + up];
}

// Nothing on the page is turned, so a box only moves, grows or flips.
function place([a, , , d, across, up], x, y, wide, high) {
  const [left, right] = [x, x + wide].map((edge) => edge * a + across).sort((p, q) => p - q);
  const [bottom, top] = [y, y + high].map((edge) => edge * d + up).sort((p, q) => p - q);
  return { left, right, bottom, top };
}

// "q" and "Q" save and restore the matrix, which "cm" changes, and the clip, which "W" narrows to
// the rectangle before it. "Tf" picks a font, "Tm" starts a piece of text, "Td" moves along it, and
// "Tj" draws glyphs. Text that's clipped away, as in a row that scrolls, is left out.
function readText(pdf, drawing, start) {
  const [pieces, saved] = [[], []];
  let { matrix, clip } = start;
  let rectangle, font, size, piece, along;
  for (const line of unpack(drawing).split("\n")) {
    const words = line.split(" ");
    const operator = words.at(-1);
    const numbers = () => words.slice(0, -1).map(Number);
    if (operator === "q") saved.push({ matrix, clip });
    if (operator === "Q") ({ matrix, clip } = saved.pop());
    if (operator === "cm") matrix = within(numbers(), matrix);
    if (line.startsWith("W") && rectangle) clip = intersection(clip, rectangle);
    rectangle = operator === "re" && place(matrix, ...numbers());
    if (operator === "Do") pieces.push(...readText(pdf, pdf.named(words[0]), { matrix, clip }));
    if (operator === "Tf") [font, size] = [pdf.font(words[0]), Number(words[1])];
    if (operator === "Tm") {
      [piece, along] = [{ text: "", matrix: within(numbers(), matrix) }, 0];
      pieces.push(piece);
    }
    if (words[2] === "Td") along += Number(words[0]);
    if (operator === "Tj") {
      piece.from ??= along;
      let end = along;
      for (const glyph of font(words.at(-2).slice(1, -1))) {
        end += glyph.width * size;
        piece.text += glyph.text;
      }
      const box = place(piece.matrix, piece.from, -descent * size, end - piece.from, height * size);
      Object.assign(piece, intersection(box, clip));
    }
  }
  return pieces.filter((found) => found.text.trim() !== "" && hasArea(found));
}

const readColor = (shares) => shares.map((share) => Math.round(share * 255));

// "R G B rg" picks a color, and "X Y WIDTH HEIGHT re" and then "f" fill a rectangle.
function filledRectangles(drawings) {
  const rectangles = [];
  for (const drawing of drawings) {
    let color = [0, 0, 0];
    for (const found of drawing.matchAll(/(\S+) (\S+) (\S+) rg$|(\S+) (\S+) re\nf$/gm)) {
      if (found[1]) color = readColor(found.slice(1, 4));
      else if (Number(found[4]) > 0) rectangles.push({ height: Number(found[5]), color });
    }
  }
  return rectangles;
}

const spread = (places) => Math.max(...places) - Math.min(...places);

// A path starts with "X Y m", goes on by "l" for a line or "c" for a curve, and ends with "f" to
// fill it or "S" to stroke it. Dotted lines, which set their pattern with "d", are left out.
function solidPaths(drawings) {
  const paths = [];
  let color, isDotted;
  const operators = /(\S+) (\S+) (\S+) rg$|^(.* m\n(?:.* [lc]\n)+)(?:h\n)?([fS])$|\] \S+ (d)$/gm;
  for (const found of drawings.join("\n").matchAll(operators)) {
    if (found[1]) color = readColor(found.slice(1, 4));
    else if (found[6]) isDotted = true;
    else {
      const corners = [...found[4].matchAll(/(\S+) (\S+) [mlc]$/gm)];
      const [width, height] = [1, 2].map((axis) => spread(corners.map((corner) => corner[axis])));
      const paint = found[5] === "f" ? "fill" : "stroke";
      if (!isDotted) paths.push({ paint, width, height, color });
      isDotted = false;
    }
  }
  return paths;
}
