// What the theater tells the player.
import ./drafts { Draft }
import ./light { Lamp, Trio }
import ./merging { stands_needed }
import ./repertoires { News, Repertoire }
import ./rows { Refusal, shadows }
import ./shows { Show }
import ./spelling { Word, spell }

pub table explain(refusal: Refusal) -> Str {
  :no_free_stand  => "Every stand is taken."
  :would_be_clear => "A glass has to block at least one lamp. Its × takes it away."
}

// A spoiled shadow comes first, then a word that's under way, and then a lamp with no word.
pub fn advice(show: Show, draft: Draft) -> Text {
  unfinished = Lamp.all.filter(lamp => not show.is_listed(lamp, draft.row.shadow(lamp)))
  under_way = unfinished.filter_map(lamp => draft.picks.at(lamp).map(word => (lamp, word)))
  for (lamp, word) in under_way {
    if not draft.strays(show, lamp).is_empty() {
      return "The {lamp.name} lamp casts {spell(draft.row.shadow(lamp))}, not {spell(word)}. "
        + "Drag its letters into order, or take out the one whose bead is ringed."
    }
  }

  if under_way.first() is some((lamp, word)) { return advice_on_word(show, draft, lamp, word) }
  lamp = unfinished.first() else return ""
  request = show.bill.subjects.at(lamp).request
  cast = draft.row.shadow(lamp)
  if not cast.is_empty() {
    return "The {lamp.name} lamp casts {spell(cast)}, which isn’t on its list. "
      + "Change its letters, or pick {request}."
  }

  if draft.row.glasses.is_empty() {
    return "Pick {request} for the {lamp.name} lamp, or start with any list."
  }

  "Now pick {request}. Gold letters can share glass that’s already in the row."
}

fn advice_on_word(show: Show, draft: Draft, lamp: Lamp, word: Word) -> Text {
  lacking = draft.matches(lamp).count(found => found is :missing) - draft.row.free_stands()
  if lacking <= 0 {
    return "Press each letter of {spell(word)}. A gold tile shares a glass, and a dashed one takes a stand."
  }

  shortage = "{spell(word)} is {lacking.with_noun("stand", "stands")} short."
  match intended_words(show, draft).map(stands_needed) {
    some(needed) if needed <= show.stands =>
      "{shortage} These three can fit, so reorder the glass or share more of it."
    some(needed) => "However they’re merged, these three need {needed} stands. Change a word."
    none => "{shortage} Try words that have more in common."
  }
}

fn intended_words(show: Show, draft: Draft) -> Trio<Word>? {
  Trio {
    red: try intended_word(show, draft, :red),
    green: try intended_word(show, draft, :green),
    blue: try intended_word(show, draft, :blue),
  }
}

fn intended_word(show: Show, draft: Draft, lamp: Lamp) -> Word? {
  cast = draft.row.shadow(lamp)
  if show.is_listed(lamp, cast) { cast } else { draft.picks.at(lamp) }
}

pub fn cost_of_reveal(show: Show, repertoire: Repertoire, is_revealed: Bool) -> Text {
  prospects = match show.best_other_stars() {
    0 => "No other trio fits."
    1 => "Another trio can earn one star at most."
    2 => "Another trio can earn two stars at most."
    else => "Another trio can earn three stars."
  }

  cost = "The theater’s trio will never again earn stars in this show. {prospects}"
  if is_revealed or repertoire.has(shadows(show.theaters_row)) { return cost }
  "{cost} You haven’t found the theater’s trio, so a reveal rules out a full house."
}

// What the theater says of a row that it has accepted.
pub fn verdict(show: Show, draft: Draft, is_revealed: Bool) -> Text {
  (used, stars) = (draft.row.glasses.size, draft.stars(show, is_revealed))
  feat = "{Lamp.all.sum(lamp => draft.row.shadow(lamp).size)} letters from {used} stands"
  trios = show.lists.red.size * show.lists.green.size * show.lists.blue.size
  match stars {
    0 if show.best_other_stars() > 0 =>
      "That’s the theater’s answer. For stars, clear the stage and try another trio."
    0 => "That’s the theater’s answer. It’s been revealed, so it earns no stars."
    3 => "Bravo! {feat}, and no row is shorter. Just {show.fitting_trios.size} of {trios.with_commas()} trios can fit."
    else => match show.fewest_to_beat(stars, is_revealed) {
      some(fewest) => "Well cast! That’s {feat}. It can be done with {fewest}."
      none => "Well cast! That’s {feat}. Nothing can now earn more."
    }
  }
}

// What the verdict says of the repertoire. That's nothing if the row's trio isn't in it.
pub fn news_line(show: Show, draft: Draft, repertoire: Repertoire, news: News) -> Text {
  if not repertoire.has(shadows(draft.row.glasses)) { return "" }
  opening = match news {
    :new => "A new trio"
    :shorter => "Shorter than before"
    :already_found => "Already found"
  }

  line = "{opening}: {repertoire.count()} of {show.fitting_trios.size}."
  if repertoire.is_full_house(show) { "{line} Full house!" } else { line }
}
