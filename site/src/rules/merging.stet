// Merges three words into one row. A table of costs says which letter to place next.
import ./light { Lamp, Tint, Trio, trio_of }
import ./rows { Glass, cast_by }
import ./spelling { Letter, Word }

part proofs/merging

// How many letters of each word are in the row so far.
type Placed = Trio<Size>

// Returns a shortest row that casts the three words.
pub fn merge(words: Trio<Word>) -> List<Glass> {
  claim every lamp: Lamp { cast_by(result, lamp) == words.at(lamp) }
  claim every other: List<Glass> {
    if casts(other, words) { result.size <= other.size }
  } by {
    no_row_is_shorter(words, other)
  }

  claim result.size == fewest_stands(words)

  costs = costs_of(words)
  var glasses = List<Glass>(), placed = Placed { red: 0, green: 0, blue: 0 }
  while cheapest_step(words, costs, placed) is some(step) {
    invariant every lamp: Lamp {
      placed.at(lamp) <= words.at(lamp).size
        and cast_by(glasses, lamp) == words.at(lamp)[..placed.at(lamp)]
    }

    invariant glasses.size + stands_left(words, placed) == fewest_stands(words)

    takers = trio_of(lamp => next_letter(words, placed, lamp) == step.letter)
    tint = Tint.blocking(takers) else panic("a step's letter is next in some word")
    glasses.push(Glass { id: glasses.size, letter: step.letter, tint })
    placed = after(words, placed, step.letter)
  }

  glasses
}

// The size of the row that `merge` would return.
pub fn stands_needed(words: Trio<Word>) -> Int {
  claim result == fewest_stands(words)

  costs_of(words)[0]
}

pub spec fn casts(glasses: [Glass], words: Trio<Word>) -> Bool {
  every lamp: Lamp { cast_by(glasses, lamp) == words.at(lamp) }
}

// The claims of `merge` show that this is the size of a shortest row that casts the words.
pub spec fn fewest_stands(words: Trio<Word>) -> Int {
  stands_left(words, Placed { red: 0, green: 0, blue: 0 })
}

fn next_letter(words: Trio<Word>, placed: Placed, lamp: Lamp) -> Letter? {
  words.at(lamp).get(placed.at(lamp))
}

// Sharing a glass never costs a stand, so every word that needs the letter next takes it.
fn after(words: Trio<Word>, placed: Placed, letter: Letter) -> Placed {
  trio_of(lamp => placed.at(lamp) + if next_letter(words, placed, lamp) == letter { 1 } else { 0 })
}

// A letter to place next, and how many stands it and all that follow will take.
data Step { letter: Letter, cost: Int }

fn cheapest_step(words: Trio<Word>, costs: [Int], placed: Placed) -> Step? {
  proved require is_within(words, placed)
  proved require is_right_from(words, costs, placed.red, placed.green, placed.blue + 1)
  claim (result?.cost else 0) == stands_left(words, placed)
  claim if result is some(step) {
    step.cost == 1 + stands_left(words, after(words, placed, step.letter))
  }

  steps = trio_of(lamp => next_letter(words, placed, lamp).map(letter => {
    Step { letter, cost: 1 + costs[cell(words, after(words, placed, letter))] }
  }))

  cheaper(cheaper(steps.red, steps.green), steps.blue)
}

fn cheaper(first: Step?, second: Step?) -> Step? {
  best = first else return second
  if second is some(other) and other.cost < best.cost { other } else { best }
}

// For each way of being partway through the words, the fewest stands that finish them.
fn costs_of(words: Trio<Word>) -> List<Int> {
  claim is_right_from(words, result, 0, 0, 0)

  var costs = List.filled((words.red.size + 1) * (words.green.size + 1) * (words.blue.size + 1), 0)
  for red in reverse 0..words.red.size + 1 {
    for green in reverse 0..words.green.size + 1 {
      for blue in reverse 0..words.blue.size + 1 {
        // Every cell that this one's cost depends on has been filled.
        invariant is_right_from(words, costs, red, green, blue)

        placed = Placed { red, green, blue }
        prove every other: Placed {
          if is_within(words, other) and other != placed {
            index_of(words, other) != index_of(words, placed)
          }
        }

        costs[cell(words, placed)] = cheapest_step(words, costs, placed)?.cost else 0
      }
    }
  }

  costs
}

fn cell(words: Trio<Word>, placed: Placed) -> Int {
  (placed.red * (words.green.size + 1) + placed.green) * (words.blue.size + 1) + placed.blue
}
