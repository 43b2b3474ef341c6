// Writes PNG files, at 10,000 pixels to the metre unless told otherwise.
import { crc32, deflateSync } from "node:zlib";

export function words(...numbers) {
  const bytes = Buffer.alloc(4 * numbers.length);
  numbers.forEach((number, at) => bytes.writeUInt32BE(number, 4 * at));
  return bytes;
}

export function chunk(name, ...parts) {
  const body = Buffer.concat([name, ...parts].map(it => Buffer.from(it)));
  return Buffer.concat([words(body.length - 4), body, words(crc32(body))]);
}

// The picture is grey. `fill` is given each row's bytes, which start out white, and its number.
export function pictureData({ across, down, depth = 8, fill }) {
  const stride = 1 + Math.ceil((across * depth) / 8);
  const rows = Buffer.alloc(stride * down, 255);
  for (let y = 0; y < down; y++) {
    rows[y * stride] = 0;
    fill(rows.subarray(y * stride + 1, (y + 1) * stride), y);
  }

  return deflateSync(rows);
}

// `before` and `after` are more chunks, for each side of the picture data.
export function png(picture) {
  const { across, down, depth = 8, colour = 0, perMetre = 10_000, before = [], after = [], data = pictureData(picture) } = picture;
  return Buffer.concat([
    Buffer.from("\x89PNG\r\n\x1a\n", "latin1"),
    chunk("IHDR", words(across, down), [depth, colour, 0, 0, 0]),
    chunk("pHYs", words(perMetre, perMetre), [1]),
    ...before,
    chunk("IDAT", data),
    ...after,
    chunk("IEND"),
  ]);
}

// A black disc, with a hole in its top left quarter that shows which way is up. `x` and `y` are
// fractions of the picture's width and height.
export function isInk(x, y) {
  return Math.hypot(1200 * x - 600, 800 * y - 400) < 300 && Math.hypot(1200 * x - 450, 800 * y - 300) > 70;
}

export function disc(across, down) {
  return { across, down, fill: (row, y) => row.forEach((_, x) => isInk((x + 0.5) / across, (y + 0.5) / down) && (row[x] = 0)) };
}

export const circle = disc(1200, 800);

// Black and white, with a bar across its middle.
export const barred = (across, down, dpi) => png({
  across,
  down,
  depth: 1,
  perMetre: Math.round(dpi / 0.0254),
  fill: (row, y) => Math.abs(y - down / 2) < down / 10 && row.fill(0),
});

// An eXIf chunk's contents, with a camera's make and then the orientation.
export function exif(orientation, { order = "MM", type = 3 } = {}) {
  const number = (size, value) => (order === "MM" ? words(value).subarray(4 - size) : words(value).reverse().subarray(0, size));
  const entry = (tag, type, count, value) => [number(2, tag), number(2, type), number(4, count), Buffer.concat([value], 4)];
  return Buffer.concat([
    Buffer.from(order), number(2, 42), number(4, 8), number(2, orientation === null ? 1 : 2),
    ...entry(0x10f, 2, 4, Buffer.from("Pen")),
    ...(orientation === null ? [] : entry(0x112, type, 1, number(type === 3 ? 2 : 4, orientation))),
    words(0),
  ]);
}

export const tagged = (picture, orientation) => png({ ...picture, before: [chunk("eXIf", exif(orientation))] });
