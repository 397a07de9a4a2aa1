// Lines a word up with the row, to find which of its letters already have a glass.
import ./light { Lamp }
import ./rows { Glass }
import ./spelling { Letter }

// A letter is cast by the glass on a stand, or could share the glass on a stand, or has no glass.
pub type Match = cast(Size) | shareable(Size) | missing

pub fn Match.stand(self) -> Size? {
  match self {
    :cast(stand) | :shareable(stand) => stand
    :missing => none
  }
}

// Returns a match for each letter, and their stands run from left to right. It keeps as much of the
// lamp's shadow as it can, and then shares as much other glass as it can.
pub fn line_up(word: [Letter], glasses: [Glass], lamp: Lamp) -> List<Match> {
  scores = scores_of(word, glasses, lamp)
  var matches = List<Match>(), stand = 0
  while matches.size < word.size {
    at = matches.size
    if stand == glasses.size {
      matches.push(:missing)
      continue
    }

    gain = worth(word, at, glasses[stand], lamp)
    if gain > 0 and scores[at][stand] == gain + scores[at + 1][stand + 1] {
      matches.push(if glasses[stand].tint.blocks(lamp) { :cast(stand) } else { :shareable(stand) })
      stand += 1
    } else if scores[at][stand] == scores[at][stand + 1] {
      stand += 1
    } else {
      matches.push(:missing)
    }
  }

  matches
}

// The stands whose glass is in the lamp's shadow, but has no place in the word.
pub fn strays(word: [Letter], glasses: [Glass], lamp: Lamp) -> List<Size> {
  matches = line_up(word, glasses, lamp)
  var stands = List<Size>()
  for stand, glass in glasses {
    if glass.tint.blocks(lamp) and not matches.has(:cast(stand)) { stands.push(stand) }
  }

  stands
}

// One letter that's cast is worth more than any number that could be shared.
fn worth(word: [Letter], at: Size, glass: Glass, lamp: Lamp) -> Int {
  if glass.letter != word[at] { 0 } else if glass.tint.blocks(lamp) { word.size + 1 } else { 1 }
}

// The best score for the letters from each position on, given the glass from each stand on.
fn scores_of(word: [Letter], glasses: [Glass], lamp: Lamp) -> List<List<Int>> {
  var scores = List.filled(word.size + 1, List.filled(glasses.size + 1, 0))
  for at in reverse 0..word.size {
    for stand, glass in reverse glasses {
      paired = worth(word, at, glass, lamp) + scores[at + 1][stand + 1]
      scores[at][stand] = max(paired, max(scores[at + 1][stand], scores[at][stand + 1]))
    }
  }

  scores
}
