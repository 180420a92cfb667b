// Reads the text on each sheet of a PDF. It knows only the form that Chromium writes.
import { inflateSync } from "node:zlib";

const hex = (digits) => parseInt(digits, 16);

// A font lists which letter each of its glyphs stands for, singly or in ranges.
function lettersOf(table) {
  const letters = new Map();
  const entries = table.slice(table.indexOf("endcodespacerange"));
  for (const [, first, last = first, code] of entries.matchAll(/^<(\w+)> (?:<(\w+)> )?<(\w+)>$/gm)) {
    for (let glyph = hex(first); glyph <= hex(last); glyph++) {
      letters.set(glyph, String.fromCharCode(hex(code) + glyph - hex(first)));
    }
  }
  return letters;
}

// Spaces are left out, since a gap on paper needn't be one.
export function textOfSheets(pdf) {
  const file = pdf.toString("latin1");
  const objects = new Map([...file.matchAll(/^(\d+) 0 obj\n(.*?)\nendobj$/gms)].map((it) => [it[1], it[2]]));
  const follow = (object, name) => objects.get(object.match(`/${name} (\\d+) 0 R`)[1]);
  const streamOf = (object) =>
    inflateSync(Buffer.from(object.match(/stream\n(.*)\nendstream/s)[1], "latin1")).toString("latin1");

  return [...objects.values()].filter((object) => /^<<\/Type \/Page\b/.test(object)).map((sheet) => {
    let text = "";
    let letters;
    for (const [, font, glyphs] of streamOf(follow(sheet, "Contents")).matchAll(/\/(\w+) \S+ Tf|<(\w+)> Tj/g)) {
      if (font) letters = lettersOf(streamOf(follow(follow(sheet, font), "ToUnicode")));
      else text += glyphs.match(/..../g).map((glyph) => letters.get(hex(glyph))).join("");
    }
    return text.replace(/\s/g, "");
  });
}
