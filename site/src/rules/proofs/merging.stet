// Why no row is shorter than a merge. The table of costs holds `stands_left`, which only considers
// rows that share a glass whenever they can, and `sharing_never_loses` shows that those are enough.
part of merging

spec fn stands_left(words: Trio<Word>, placed: Placed) -> Int {
  require is_within(words, placed)
  decreases letters_left(words, placed)
  claim 0 <= result <= letters_left(words, placed)

  unshared = letters_left(words, placed)
  red = if next_letter(words, placed, :red) is some(letter) {
    1 + stands_left(words, after(words, placed, letter))
  } else {
    unshared
  }

  green = if next_letter(words, placed, :green) is some(letter) {
    1 + stands_left(words, after(words, placed, letter))
  } else {
    unshared
  }

  blue = if next_letter(words, placed, :blue) is some(letter) {
    1 + stands_left(words, after(words, placed, letter))
  } else {
    unshared
  }

  min(red, min(green, blue))
}

spec fn is_within(words: Trio<Word>, placed: Placed) -> Bool {
  placed.red <= words.red.size
    and placed.green <= words.green.size
    and placed.blue <= words.blue.size
}

spec fn letters_left(words: Trio<Word>, placed: Placed) -> Int {
  words.red.size + words.green.size + words.blue.size - placed.red - placed.green - placed.blue
}

// This is `cell`, in arithmetic that can't overflow.
spec fn index_of(words: Trio<Word>, placed: Placed) -> Int {
  (placed.red * (words.green.size + 1) + placed.green) * (words.blue.size + 1) + placed.blue
}

// The table is filled from its end.
spec fn is_right_from(words: Trio<Word>, costs: [Int], red: Int, green: Int, blue: Int) -> Bool {
  every placed: Placed {
    if is_within(words, placed)
        and (placed.red > red
          or (placed.red == red
            and (placed.green > green or (placed.green == green and placed.blue >= blue)))) {
      costs.get(index_of(words, placed)) == stands_left(words, placed)
    }
  }
}

pub proof fn no_row_is_shorter(words: Trio<Word>, glasses: [Glass]) {
  require casts(glasses, words)
  claim fewest_stands(words) <= glasses.size

  start = Placed { red: 0, green: 0, blue: 0 }
  sharing_never_loses(words, start, start, glasses)
}

// A rival has placed no more of any word than we have, and finishes with these glasses.
proof fn sharing_never_loses(words: Trio<Word>, ours: Placed, theirs: Placed, glasses: [Glass]) {
  require is_within(words, ours)
  require every lamp: Lamp {
    theirs.at(lamp) <= ours.at(lamp) and cast_by(glasses, lamp) == words.at(lamp)[theirs.at(lamp)..]
  }

  decreases glasses.size
  claim stands_left(words, ours) <= glasses.size

  if glasses.first() is some(glass) {
    next = trio_of(lamp => Size(theirs.at(lamp) + if glass.tint.blocks(lamp) { 1 } else { 0 }))
    sharing_never_loses(words, after(words, ours, glass.letter), next, glasses[1..])
  }
}

// A row like that of `merge`, for proofs that need one but don't call it.
pub spec fn shortest_row(words: Trio<Word>) -> [Glass] {
  claim casts(result, words) and result.size == fewest_stands(words)

  rest_of_row(words, Placed { red: 0, green: 0, blue: 0 })
}

spec fn rest_of_row(words: Trio<Word>, placed: Placed) -> [Glass] {
  require is_within(words, placed)
  decreases letters_left(words, placed)
  claim result.size == stands_left(words, placed)
  claim every lamp: Lamp { cast_by(result, lamp) == words.at(lamp)[placed.at(lamp)..] }

  best = trio_of(lamp => best_letter(words, placed, lamp))
  first = if best.red is not none {
    best.red
  } else if best.green is not none {
    best.green
  } else {
    best.blue
  }

  letter = first else return []
  tint = Tint.blocking(trio_of(lamp => next_letter(words, placed, lamp) == letter)) else return []
  [Glass { id: 0, letter, tint }] + rest_of_row(words, after(words, placed, letter))
}

// The lamp's next letter, if a shortest row can go on with that.
spec fn best_letter(words: Trio<Word>, placed: Placed, lamp: Lamp) -> Letter? {
  require is_within(words, placed)

  letter = try next_letter(words, placed, lamp)
  is_best = 1 + stands_left(words, after(words, placed, letter)) == stands_left(words, placed)
  if is_best { letter } else { none }
}
