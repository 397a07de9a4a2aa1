// A show that's being played. The page keeps one Play, and can change it only by these methods.
import extra/undo
import ./drafts { Draft }
import ./finds { Find }
import ./light { Lamp }
import ./rows { Refusal }
import ./shows { Show, Stars }
import ./spelling { Letter, Word }

pub type Move =
  | pick(Lamp, Word)
  | put_back(Lamp)
  | place(Lamp, position: Size)
  | type_letter(Letter)
  | toggle(stand: Size, Lamp)
  | carry(from: Size, to: Size)
  | remove(stand: Size)
  | clear
  | restage(Find)

pub type Play {
  pub readonly show: Show,
  pub readonly draft: Draft,
  pub readonly history: undo.History<Draft>,
  // This is no part of the draft, so that Undo and clearing leave it alone.
  pub readonly is_revealed: Bool,
}
  claim @draft.row.stands == @show.stands
  claim every method { identical(@show, old @show) }
  // A reveal counts for good, and nothing else counts as one.
  claim every method {
    if old @is_revealed { @is_revealed }
  }
  claim every method except [reveal_row, hear_of_reveal] { @is_revealed == old @is_revealed }

pub fn Play.new(show: Show, saved: Draft?, is_revealed: Bool) -> Play {
  claim result.show == show and result.is_revealed == is_revealed
  claim result.draft
    == if saved is some(earlier) and earlier.suits(show) { earlier } else { Draft(show.stands) }
  claim not result.history.can_undo() and not result.history.can_redo()

  draft = if saved is some(earlier) and earlier.suits(show) { earlier } else { Draft(show.stands) }
  Play { show, draft, history: undo.History<Draft>.new(), is_revealed }
}

pub fn Play.stars(self) -> Stars {
  spec is_copied = @is_revealed and @show.is_theaters_trio(@draft.row.glasses)
  claim result == if is_copied { 0 } else { @show.stars(@draft.row.glasses) }

  @draft.stars(@show, @is_revealed)
}

pub fn Play.make(edit self, move: Move) fails Refusal {
  claim if fails { identical(self, old self) }
  claim if (old self).draft_after(move) returns next { succeeds and @draft == next } else { fails }

  // A move that changes nothing isn't a step to undo.
  claim if @draft == old @draft { identical(self, old self) }

  @step_to(@draft_after(move))
}

// A move is made on a copy, so one that's refused partway changes nothing.
fn Play.draft_after(self, move: Move) -> Draft fails Refusal {
  // A player can always rearrange the glass or take it away.
  claim if move is :carry(_, _) | :remove(_) | :put_back(_) | :clear { succeeds }
  claim if move is :place(_, _) | :type_letter(_) and @draft.row.free_stands() > 0 { succeeds }
  claim if succeeds and move is :clear { result.row.glasses.is_empty() }
  claim if move is :restage(find) and @show.accepts(find.glasses) {
    succeeds and result == Draft.staging(@show.stands, find.glasses)
  }

  var draft = copy @draft
  match move {
    :pick(lamp, word) => draft.pick(lamp, word)
    :put_back(lamp) => draft.put_back(lamp)
    :place(lamp, position) => draft.place(lamp, position)
    :type_letter(letter) => draft.type_letter(letter)
    :toggle(stand, lamp) => draft.row.toggle(stand, lamp)
    :carry(from, to) => draft.row.move(from, to)
    :remove(stand) => draft.row.remove(stand)
    :clear => draft = Draft(@show.stands)
    :restage(find) => draft = Draft.staging(@show.stands, find.glasses)
  }

  draft
}

pub fn Play.reveal_row(edit self) {
  claim @is_revealed and @show.accepts(@draft.row.glasses) and @stars() == 0

  @is_revealed = true
  @step_to(Draft.revealed(@show))
}

// Another tab has revealed the theater's row.
pub fn Play.hear_of_reveal(edit self) { @is_revealed = true }

// Takes up a draft that another tab has saved. That's a step to undo, so this one's isn't lost.
pub fn Play.catch_up(edit self, saved: Draft) {
  claim if saved.suits(@show) { @draft == saved }
  claim if saved == old @draft or not saved.suits(@show) { identical(self, old self) }

  if saved.suits(@show) { @step_to(saved) }
}

fn Play.step_to(edit self, next: Draft) {
  proved require next.row.stands == @show.stands

  if next == @draft { return }
  @history.record(@draft)
  @draft = next
}

pub fn Play.step_back(edit self) {
  var earlier = copy @draft
  if @history.undo(edit earlier) { @restore(earlier) }
}

pub fn Play.step_forward(edit self) {
  var later = copy @draft
  if @history.redo(edit later) { @restore(later) }
}

// No claim can name the drafts inside a History, so each is checked as it comes out.
fn Play.restore(edit self, draft: Draft) {
  require draft.row.stands == @show.stands

  @draft = draft
}
