import ./notation { notation_of, row_of }
import ./program { season }
import ./spelling { word_of }

fn opening_night(saved: Draft?) -> Play { Play(Show(season[0].bill), saved, is_revealed: false) }

test "a saved draft is taken up only if it has the show's stands and words" {
  var saved = Draft { row: row_of(9, "Ar Bg") }
  expect opening_night(saved).draft == saved
  expect opening_night(Draft { row: row_of(10, "Ar Bg") }).draft == Draft(9)
  saved.picks.red = word_of("RAKE")
  expect opening_night(saved).draft == Draft(9)
}

test "another tab's draft is one step to undo, unless it doesn't suit the show" {
  var play = opening_night(Draft { row: row_of(9, "Ar") })
  for stands in [9, 9, 10] { play.catch_up(Draft { row: row_of(stands, "Bg") }) }

  expect play.draft.row == row_of(9, "Bg")
  play.step_back()
  expect notation_of(play.draft.row) == "Ar"
}

test "a refused move is no step to undo, and leaves a step to redo" {
  var play = opening_night(none)
  play.make(:pick(:red, word_of("WREN")))
  play.make(:carry(0, 2))
  play.step_back()
  expect play.make(:toggle(0, :red)) fails Refusal.would_be_clear
  play.step_forward()
  expect notation_of(play.draft.row) == "Rr Er Wr Nr"
  for _ in 0..2 { play.step_back() }

  expect play.draft == Draft(9) and not play.history.can_undo()
}

type Step = type_letters(Word) | clear | reveal_row | back | forward

test "undo and redo walk along a plain list of the drafts so far" (steps: List<Step>) {
  var play = opening_night(none)
  var drafts: List<Draft> = [Draft(9)], at = 0
  for step in steps {
    // None stands for a reveal.
    var moves = List<Move?>()
    match step {
      :type_letters(word) => moves = word.map(letter => some(Move.type_letter(letter)))
      :clear => moves = [some(:clear)]
      :reveal_row => moves = [none]
      :back => {
        play.step_back()
        at = max(at - 1, 0)
      }
      :forward => {
        play.step_forward()
        at = min(at + 1, drafts.size - 1)
      }
    }

    for choice in moves {
      if choice is some(move) {
        play.make(move) catch _ { continue }
      } else {
        play.reveal_row()
      }

      if play.draft == drafts[at] { continue }
      at += 1
      drafts.truncate(at)
      drafts.push(play.draft)
    }

    expect play.draft == drafts[at]
  }
}
