// How the capitals look on a grid of dots. A "#" is on the letter and a "." is off it, while a "+"
// is at its edge, and may be either. The chart is written out, so a path in picture/alphabet.stet
// that's damaged or out of order is misread.
import ./rules/spelling { Letter, spell, word_of }

pub const columns = 5
pub const rows = 7

const capitals = word_of("ABCDEFGHIJKLMNOPQRSTUVWXYZ")
const chart = """
  ..#.. ####. .###+ ###+. ##### ##### .###+ #...# +###+ .+### #+.+# #+... #...#
  .+#+. #+.#+ ##.+# #..#+ #+... ++... #+.+# #...# ..#.. ...++ #++#. ++... #+.+#
  .#+#. #+.#+ #.... #...# #+... ++... #.... #...# ..#.. ...++ #+#.. ++... ##.##
  .#.#. ####+ #.... #...# ####. ####+ #.+## ##### ..#.. ...+# ###.. #+... ##+##
  +###+ #+.+# #.... #...# #+... ++... #..+# #...# ..#.. +..++ #++#. ++... #.#.#
  #+++# #+.+# ##.+# #..#+ #+... ++... #+..# #...# ..#.. #+.#+ #+.#+ ++... #...#
  #...# ####+ .###+ ###+. ##### #+... .###+ #...# +###+ .###. #+..# ##### #...#

  #+..# .###. ####. .###. ####. .###+ ##### #...# #...# #...# #...# #...# #####
  ##..# #+.+# #+.+# #+.+# #+.+# #+.+# ..#.. #...# #+.+# #...# +#.#+ +#.#+ ...#+
  ##+.# #...# #+..# #...# #+.+# #+... ..#.. #...# +#.#+ #.#.# .#+#. .#+#. ..+#.
  #.#.# #...# #++#+ #...# ####+ .###. ..#.. #...# .#.#. #+#+# ..#.. .+#+. ..#..
  #.+## #...# #+++. #.++# #++#. ...+# ..#.. #...# .#+#. ##+## .#+#. ..#.. .#+..
  #..## #+.+# #+... #+.## #+.#+ #+.+# ..#.. #+.+# .+#+. ##.## +#.#+ ..#.. +#...
  #..+# .###. #+... .#### #+.+# +###. ..#.. .###. ..#.. +#.#+ #...# ..#.. #####
  """

// The letter that the dots show, or "." if there are none, or else "?".
pub fn recognize(dots: [Bool]) -> Text {
  if not dots.has(true) { return "." }
  seen = dots.map(dot => if dot { u8('#') } else { u8('.') })
  letter = capitals.first_where(capital => are_alike(marks_of(capital), seen)) else return "?"
  spell([letter])
}

fn marks_of(letter: Letter) -> List<u8> {
  index = Int(letter - 'A')
  (top, left) = (index / 13 * (rows + 1), index % 13 * (columns + 1))
  lines = chart.lines()
  List.filled_by(rows * columns, at => lines[top + at / columns][left + at % columns])
}

fn are_alike(first: [u8], second: [u8]) -> Bool {
  for at, mark in first {
    if mark != second[at] and mark != '+' and second[at] != '+' { return false }
  }

  true
}

test "no letter can be taken for another" {
  for letter in capitals {
    expect capitals.filter(other => are_alike(marks_of(letter), marks_of(other))) == [letter]
  }
}

test "a letter that's upside down can't be read" {
  dots = marks_of('L').map(mark => mark == '#')
  expect recognize(dots) == "L" and recognize(dots.reversed()) == "?"
}
