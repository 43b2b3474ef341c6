// Reads just enough of a PDF from Chromium to measure it. Lengths are in millimetres, from the top
// left corner of the page.
import { inflateSync } from "node:zlib";

const mmPerPoint = 25.4 / 72;

export function readPages(bytes) {
  const objects = new Map();
  for (const [, id, body] of bytes.toString("latin1").matchAll(/(\d+) 0 obj\n([^]*?)\nendobj/g)) {
    objects.set(id, body);
  }

  const follow = (object, name) => objects.get(object.match(`/${name} \\[?(\\d+) 0 R`)[1]);
  return [...objects.values()].filter(it => /\/Type \/Page\b/.test(it)).map(it => readPage(it, follow));
}

function readPage(source, follow) {
  const [width, height] = source.match(/MediaBox \[0 0 (\S+) (\S+)\]/).slice(1).map(it => it * mmPerPoint);
  const page = { width, height, pictures: [], texts: [], shapes: 0 };
  const saved = [];
  let matrix = [mmPerPoint, 0, 0, -mmPerPoint, 0, height], operands = [], font, size;

  for (const word of stream(follow(source, "Contents")).split(/\s+/)) {
    if (word === "q") saved.push(matrix);
    if (word === "Q") matrix = saved.pop();
    if (word === "cm") matrix = multiply(operands.map(Number), matrix);
    if (word === "Do") page.pictures.push(picture(matrix));
    if (/^[SsFfBb]\*?$/.test(word)) page.shapes++;
    if (word === "Tf") [font, size] = [readFont(follow(source, operands[0].slice(1)), follow), operands[1]];
    if (word === "Tm") {
      const [a, b, c, d, x, y] = multiply(operands.map(Number), matrix);
      const capitals = size * font.capitals * Math.hypot(c, d);
      page.texts.push({ text: "", x, y, turn: turnOf(a, b), capitals });
    }
    if (word === "Tj") page.texts.at(-1).text += operands[0].match(/\w{4}/g).map(font.letter).join("");
    operands = /^[a-z]/i.test(word) ? [] : [...operands, word];
  }

  return page;
}

// A picture fills the unit square.
function picture([a, b, c, d, x, y]) {
  const [across, down] = [a + c, b + d];
  return {
    left: Math.min(x, x + across),
    top: Math.min(y, y + down),
    width: Math.abs(across),
    height: Math.abs(down),
    turn: turnOf(a, b),
  };
}

function readFont(font, follow) {
  const table = stream(follow(font, "ToUnicode")).split("endcodespacerange")[1];
  const letters = [];
  for (const [, first, last = first, code] of table.matchAll(/^<(\w+)> (?:<(\w+)> )?<(\w{4})>$/gm)) {
    for (let glyph = hex(first); glyph <= hex(last); glyph++) {
      letters[glyph] = String.fromCharCode(hex(code) + glyph - hex(first));
    }
  }

  const descriptor = follow(follow(font, "DescendantFonts"), "FontDescriptor");
  return { capitals: descriptor.match(/CapHeight -?(\S+)/)[1] / 1000, letter: glyph => letters[hex(glyph)] };
}

function multiply([a, b, c, d, x, y], [A, B, C, D, X, Y]) {
  return [a * A + b * C, a * B + b * D, c * A + d * C, c * B + d * D, x * A + y * C + X, x * B + y * D + Y];
}

// In degrees to the left.
const turnOf = (across, down) => (Math.atan2(-down, across) * 180) / Math.PI;

const hex = digits => parseInt(digits, 16);

function stream(object) {
  return inflateSync(Buffer.from(object.match(/stream\n([^]*)\nendstream/)[1], "latin1")).toString("latin1");
}
