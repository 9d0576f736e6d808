// A picture of the season. It's the same for every species, so it's no clue.
import extra/term_ui as ui
import extra/tui { Color, Style }
import ./guide { Season }

pub const columns = 25

// In the drawing, o and * are foliage, a comma is the ground, and the rest is wood.
const drawing = [
  `        oo*ooo*o`,
  `     o*o\oo|oo/oo*o`,
  `   ooo\oo\o|*/oo/ooo`,
  `  o*ooo\_o\|/o_/oo*oo`,
  ` oo\__o*o\o|o/ooo__/oo`,
  ` o*ooo\ooo\|/o*o/oo*oo`,
  `  ooo*o\__o|o__/ooooo`,
  `     ooo  \|/  o*o`,
  `          |||`,
  `          |||`,
  ` ,,,,,,,,//|\\,,,,,,,,`,
]

const wood = Color.numbered(137)

// Returns the glyph and color for a mark in the drawing.
table paint(mark: Char, season: Season) -> (Str, Color)? {
  'o' or '*' | :winter => (" ", Color.usual)
  'o'        | :spring => ("'", Color.numbered(113))
  '*'        | :spring => ("*", Color.numbered(149))
  'o'        | :summer => ("&", Color.numbered(28))
  '*'        | :summer => ("%", Color.numbered(34))
  'o'        | :autumn => ("%", Color.numbered(172))
  '*'        | :autumn => ("&", Color.numbered(160))
  ','        | :winter => ("_", Color.usual)
  ','        | :autumn => (",", Color.numbered(172))
  ','        | _       => ("\"", Color.numbered(70))
  _          | _       => none
}

pub fn show(season: Season) {
  ui.canvas(width: :fixed(columns), (edit frame) => {
    top = max((frame.rows - drawing.size) / 2, 0)
    for row, line in drawing {
      for column, mark in line.char_list() {
        (glyph, color) = paint(mark, season) else (line[column..column + 1], wood)
        frame.put(column + 1, top + row, glyph, Style { color })
      }
    }
  })
}
