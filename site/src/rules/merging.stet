// Merges three words into one row. A table of costs only suggests which letter to place next, so a
// mistake in it could make the row longer, but could never misspell a shadow.
import ./light { Lamp, Tint, Trio, trio_of }
import ./rows { Glass, cast_by }
import ./spelling { Letter, Word }

// How many letters of each word are in the row so far.
type Placed = Trio<Size>

// Returns a shortest row that casts the three words.
pub fn merge(words: Trio<Word>) -> List<Glass> {
  claim every lamp: Lamp { cast_by(result, lamp) == words.at(lamp) }

  costs = costs_of(words)
  var glasses = List<Glass>(), placed = Placed { red: 0, green: 0, blue: 0 }
  while cheapest_step(words, costs, placed) is some(step) {
    invariant every lamp: Lamp {
      placed.at(lamp) <= words.at(lamp).size
        and cast_by(glasses, lamp) == words.at(lamp)[..placed.at(lamp)]
    }

    takers = trio_of(lamp => next_letter(words, placed, lamp) == step.letter)
    tint = Tint.blocking(takers) else panic("a step's letter is next in some word")
    glasses.push(Glass { id: glasses.size, letter: step.letter, tint })
    placed = after(words, placed, step.letter)
  }

  glasses
}

// The size of the row that `merge` would return.
pub fn stands_needed(words: Trio<Word>) -> Int { costs_of(words)[0] }

fn next_letter(words: Trio<Word>, placed: Placed, lamp: Lamp) -> Letter? {
  words.at(lamp).get(placed.at(lamp))
}

// Sharing a glass never costs a stand, so every word that needs the letter next takes it.
fn after(words: Trio<Word>, placed: Placed, letter: Letter) -> Placed {
  trio_of(lamp => placed.at(lamp) + if next_letter(words, placed, lamp) == letter { 1 } else { 0 })
}

// A letter to place next, and how many stands it and all that follow will take.
data Step { letter: Letter, cost: Int }

fn cheapest_step(words: Trio<Word>, costs: [Int], placed: Placed) -> Step? {
  steps = trio_of(lamp => next_letter(words, placed, lamp).map(letter => {
    Step { letter, cost: 1 + costs[cell(words, after(words, placed, letter))] }
  }))

  cheaper(cheaper(steps.red, steps.green), steps.blue)
}

fn cheaper(first: Step?, second: Step?) -> Step? {
  best = first else return second
  if second is some(other) and other.cost < best.cost { other } else { best }
}

// For each way of being partway through the words, the fewest stands that finish them.
fn costs_of(words: Trio<Word>) -> List<Int> {
  var costs = List.filled((words.red.size + 1) * (words.green.size + 1) * (words.blue.size + 1), 0)
  for red in reverse 0..=words.red.size {
    for green in reverse 0..=words.green.size {
      for blue in reverse 0..=words.blue.size {
        placed = Placed { red, green, blue }
        costs[cell(words, placed)] = cheapest_step(words, costs, placed)?.cost else 0
      }
    }
  }

  costs
}

fn cell(words: Trio<Word>, placed: Placed) -> Int {
  (placed.red * (words.green.size + 1) + placed.green) * (words.blue.size + 1) + placed.blue
}
