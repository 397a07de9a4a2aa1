// The letters are bent from glass rod, so each is a line to stroke. Drawing them here makes a glass
// and its shadows the same shape on every device, whatever fonts it has.
import browser
import ../rules/spelling { Letter }

// A letter's line fits a box of this size, and the rod's thickness adds to that.
pub const width = 56.0
pub const height = 84.0
pub const thickness = 16.0

// Moves the pen so that a letter that's drawn next is centered on a point.
pub fn center_on(pen: CanvasRenderingContext2D, x: F64, y: F64, scale: F64) {
  pen.translate(x, y)
  pen.scale(scale, scale)
  pen.translate(-width / 2.0, -height / 2.0)
  pen.line_cap = :round
  pen.line_join = :round
}

pub fn stroke(pen: CanvasRenderingContext2D, letter: Letter, line_width: F64, color: Str) {
  pen.line_width = line_width
  pen.stroke_style = color
  pen.stroke(Path2D(lines[letter - 'A']))
}

// These are SVG paths, from A to Z.
const lines: List<Text> = [
  "M0 84 L28 0 L56 84 M10 60 H46",
  "M5 40 H27 A20 20 0 0 0 27 0 H5 V84 H31 A22 22 0 0 0 31 40 H27",
  "M53 12 C38 -10 1 -2 1 42 S38 94 53 72",
  "M4 0 V84 H18 C67 84 67 0 18 0 Z",
  "M51 0 H6 V84 H51 M6 41 H43",
  "M52 0 H8 V84 M8 42 H44",
  "M51 10 C35 -9 0 -1 0 42 C0 90 42 91 55 73 V46 H33",
  "M3 0 V84 M53 0 V84 M3 42 H53",
  "M28 0 V84 M11 0 H45 M11 84 H45",
  "M24 0 H48 V60 C48 90 10 92 5 66",
  "M5 0 V84 M51 0 L5 52 M23 34 L54 84",
  "M8 0 V84 H52",
  "M-1 84 L1 0 L28 56 L55 0 L57 84",
  "M3 84 V0 L53 84 V0",
  "M28 0 C-10 0 -10 84 28 84 S66 0 28 0 Z",
  "M6 84 V0 H29 A24 24 0 0 1 29 48 H6",
  "M28 0 C-10 0 -10 84 28 84 S66 0 28 0 Z M34 60 L57 86",
  "M5 84 V0 H28 A23 23 0 0 1 28 46 H5 M29 46 L53 84",
  "M50 10 C38 -6 5 -2 5 21 C5 46 52 36 52 62 C52 87 14 90 3 72",
  "M0 0 H56 M28 0 V84",
  "M3 0 V59 A25 25 0 0 0 53 59 V0",
  "M0 0 L28 84 L56 0",
  "M-4 0 L10 84 L28 30 L46 84 L60 0",
  "M2 0 L54 84 M54 0 L2 84",
  "M1 0 L28 46 L55 0 M28 46 V84",
  "M4 0 H52 L4 84 H53",
]
