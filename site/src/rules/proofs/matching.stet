// Why no alignment is better than the one that `line_up` finds. No score beats `best`, and its own
// falls short by at most a point for each letter. A better one would gain more than that.
part of matching

spec fn score(word: [Letter], matches: [Match]) -> Int {
  cast_count(matches) * ((word.size + 1) * (word.size + 1))
    + shareable_count(matches) * (word.size + 1)
}

spec fn best(
  word: [Letter],
  glasses: [Glass],
  lamp: Lamp,
  pressed: [Size],
  at: Int,
  stand: Int,
) -> Int {
  require 0 <= at <= word.size and 0 <= stand <= glasses.size
  decreases word.size + glasses.size - at - stand
  claim result >= 0

  if at == word.size or stand == glasses.size { return 0 }
  glass = glasses[stand]
  gain = if glass.letter != word[at] {
    0
  } else if glass.tint.blocks(lamp) {
    (word.size + 1) * (word.size + 1) + if pressed.has(at) { 1 } else { 0 }
  } else {
    word.size + 1
  }

  paired = gain + best(word, glasses, lamp, pressed, at + 1, stand + 1)
  max(
    paired,
    max(
      best(word, glasses, lamp, pressed, at + 1, stand),
      best(word, glasses, lamp, pressed, at, stand + 1),
    ),
  )
}

// The last column is right from the start, and the rest is filled from the end.
spec fn is_filled_from(
  word: [Letter],
  glasses: [Glass],
  lamp: Lamp,
  pressed: [Size],
  scores: [List<Int>],
  at: Int,
  stand: Int,
) -> Bool {
  scores.size == word.size + 1 and every row in 0..scores.size {
    scores[row].size == glasses.size + 1 and every column in 0..glasses.size + 1 {
      if row > at or (row == at and column >= stand) or column == glasses.size {
        scores[row][column] == best(word, glasses, lamp, pressed, row, column)
      }
    }
  }
}

proof fn none_beats_best(
  word: [Letter],
  glasses: [Glass],
  lamp: Lamp,
  pressed: [Size],
  matches: [Match],
  at: Int,
  stand: Int,
) {
  require is_alignment(word, glasses, lamp, matches)
  require 0 <= at <= word.size and 0 <= stand <= glasses.size
  require every later in at..word.size {
    if matches[later].stand() is some(used) { used >= stand }
  }

  decreases word.size + glasses.size - at - stand
  claim score(word, matches[at..]) <= best(word, glasses, lamp, pressed, at, stand)

  if at < word.size {
    match matches[at].stand() {
      none => none_beats_best(word, glasses, lamp, pressed, matches, at + 1, stand)
      some(used) if used == stand =>
        none_beats_best(word, glasses, lamp, pressed, matches, at + 1, stand + 1)
      some(_) => none_beats_best(word, glasses, lamp, pressed, matches, at, stand + 1)
    }
  }
}

proof fn better_scores_more(word: [Letter], first: [Match], second: [Match]) {
  require second.size == word.size
  claim if is_better(first, second) { score(word, first) > score(word, second) + word.size }
}
