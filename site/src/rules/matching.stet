// Lines a word up with the row, to find which of its letters already have a glass.
import ./light { Lamp }
import ./rows { Glass }
import ./spelling { Letter }

part proofs/matching

// A letter is cast by the glass on a stand, or could share the glass on a stand, or has no glass.
pub type Match = cast(Size) | shareable(Size) | missing

pub fn Match.stand(self) -> Size? {
  match self {
    :cast(stand) | :shareable(stand) => stand
    :missing => none
  }
}

// Returns a match for each letter, and their stands run from left to right. It keeps as much of the
// lamp's shadow as it can, and then shares as much other glass as it can. If that leaves a
// choice, as between the two Ps of APPLE, it casts the letters whose positions are in `pressed`.
pub fn line_up(word: [Letter], glasses: [Glass], lamp: Lamp, pressed: [Size] = []) -> List<Match> {
  claim is_best_alignment(word, glasses, lamp, result)

  scores = scores_of(word, glasses, lamp, pressed)
  var matches = List<Match>(), stand = 0
  while matches.size < word.size {
    invariant is_alignment(word[..matches.size], glasses[..stand], lamp, matches)
    invariant score(word, matches)
        + matches.size
        + best(word, glasses, lamp, pressed, matches.size, stand)
      >= best(word, glasses, lamp, pressed, 0, 0)

    at = matches.size
    if stand == glasses.size {
      matches.push(:missing)
      continue
    }

    gain = worth(word, at, glasses[stand], lamp, pressed)
    if gain > 0 and scores[at][stand] == gain + scores[at + 1][stand + 1] {
      matches.push(if glasses[stand].tint.blocks(lamp) { :cast(stand) } else { :shareable(stand) })
      stand += 1
    } else if scores[at][stand] == scores[at][stand + 1] {
      stand += 1
    } else {
      matches.push(:missing)
    }
  }

  prove every other: List<Match> {
    if is_alignment(word, glasses, lamp, other) { not is_better(other, matches) }
  } by {
    none_beats_best(word, glasses, lamp, pressed, other, 0, 0)
    better_scores_more(word, other, matches)
  }

  matches
}

// Each match tells the truth about its glass, and no two cross or use the same glass.
pub spec fn is_alignment(word: [Letter], glasses: [Glass], lamp: Lamp, matches: [Match]) -> Bool {
  matches.size == word.size and every at, found in matches {
    if found.stand() is some(stand) {
      stand < glasses.size
        and glasses[stand].letter == word[at]
        and glasses[stand].tint.blocks(lamp) == (found is :cast(_))
        and every earlier in 0..at {
          if matches[earlier].stand() is some(other) { other < stand }
        }
    }
  }
}

pub spec fn is_best_alignment(
  word: [Letter],
  glasses: [Glass],
  lamp: Lamp,
  matches: [Match],
) -> Bool {
  is_alignment(word, glasses, lamp, matches) and every other: List<Match> {
    if is_alignment(word, glasses, lamp, other) { not is_better(other, matches) }
  }
}

spec fn is_better(first: [Match], second: [Match]) -> Bool {
  if cast_count(first) != cast_count(second) { return cast_count(first) > cast_count(second) }
  shareable_count(first) > shareable_count(second)
}

pub spec fn cast_count(matches: [Match]) -> Int { matches.count(found => found is :cast(_)) }
spec fn shareable_count(matches: [Match]) -> Int { matches.count(found => found is :shareable(_)) }

// The stands whose glass is in the lamp's shadow, but has no place in the word.
pub fn strays(word: [Letter], glasses: [Glass], lamp: Lamp, pressed: [Size] = []) -> List<Size> {
  claim every stand: Size {
    result.has(stand)
      == (stand < glasses.size
        and glasses[stand].tint.blocks(lamp)
        and not line_up(word, glasses, lamp, pressed: pressed).has(:cast(stand)))
  }

  matches = line_up(word, glasses, lamp, pressed: pressed)
  var stands = List<Size>()
  for stand, glass in glasses {
    if glass.tint.blocks(lamp) and not matches.has(:cast(stand)) { stands.push(stand) }
  }

  stands
}

// One letter that's cast is worth more than any number that could be shared, and one that could be
// shared is worth more than the point that each pressed letter adds.
fn worth(word: [Letter], at: Size, glass: Glass, lamp: Lamp, pressed: [Size]) -> Int {
  if glass.letter != word[at] { return 0 }
  if not glass.tint.blocks(lamp) { return word.size + 1 }
  (word.size + 1) * (word.size + 1) + if pressed.has(at) { 1 } else { 0 }
}

// The best score for the letters from each position on, given the glass from each stand on.
fn scores_of(word: [Letter], glasses: [Glass], lamp: Lamp, pressed: [Size]) -> List<List<Int>> {
  claim is_filled_from(word, glasses, lamp, pressed, result, 0, 0)

  var scores = List.filled(word.size + 1, List.filled(glasses.size + 1, 0))
  for at in reverse 0..word.size {
    for stand, glass in reverse glasses {
      invariant is_filled_from(word, glasses, lamp, pressed, scores, at, stand)

      paired = worth(word, at, glass, lamp, pressed) + scores[at + 1][stand + 1]
      scores[at][stand] = max(paired, max(scores[at + 1][stand], scores[at][stand + 1]))
    }
  }

  scores
}
