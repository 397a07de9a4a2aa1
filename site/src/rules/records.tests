import random
import ./notation { find_of, row_of }
import ./program { season, surprise }
import ./spelling { word_of }

fn entry_with(stars: Stars) -> Entry {
  var draft = Draft { row: row_of(9, "Ar Erg") }
  draft.pick(:blue, word_of("APPLE"))
  draft.place(:blue, 2)
  finds = ["Ar Bg", "Cb", "Drgb"].map(find_of)
  Entry { draft, stars, is_revealed: stars < 3, finds, is_removed: stars > 1 }
}

// The season's first three shows have one, two and three stars.
fn three_shows() -> Progress {
  var progress = Progress()
  for at in 0..3 {
    progress.shows[code_of(season[at].bill)] = entry_with(at + 1)
  }

  progress
}

test "what's saved reads back" {
  expect read_progress(json.encode(three_shows())) == three_shows()
}

// Each way of putting junk in place of one value, at any depth.
fn damaged_forms(node: json.Node, junk: Str) -> List<Text> {
  var forms: List<Text> = [junk], parts = List<json.Node>()
  if node.as_list() is some(items) {
    for item in items { parts.push(item) }
  }

  if node.as_object() is some(members) {
    for member in members { parts.push(member.value) }
  }

  whole = node.json()
  var end = 0
  for part in parts {
    start = end + (whole[end..].find_bytes(part.json()) else panic("a part is in its whole"))
    end = start + part.json().size
    for form in damaged_forms(part, junk) { forms.push("{whole[..start]}{form}{whole[end..]}") }
  }

  forms
}

test "damage anywhere in a show's entry costs only the part that it's in" {
  junk = each("null", "-1", "0", "1.5", "false", `"x"`, "[7]", `{}`)
  (saved, entry) = (three_shows(), entry_with(2))
  for damaged in damaged_forms(json.parse(json.encode(entry)).root(), junk) {
    found = read_progress(json.encode(saved).replace(json.encode(entry), damaged)) else Progress()
    for bill in [season[0].bill, season[2].bill] {
      expect found.stars(bill) == saved.stars(bill) and found.draft(bill) == saved.draft(bill)
      expect found.is_revealed(bill) == saved.is_revealed(bill)
      expect found.finds(bill) == saved.finds(bill)
      expect found.is_removed(code_of(bill)) == saved.is_removed(code_of(bill))
    }

    if damaged.contains(`"stars":2`) { expect found.stars(season[1].bill) == 2 }
    expect found.is_revealed(season[1].bill) == damaged.contains(`"is_revealed":true`)
    expect found.is_removed(code_of(season[1].bill)) == damaged.contains(`"is_removed":true`)
    expect found.finds(season[1].bill)
      == entry.finds.filter(find => damaged.contains(json.encode(find)))
    if damaged.contains(json.encode(entry.draft)) {
      expect found.draft(season[1].bill) == entry.draft
    }
  }
}

test "an earlier version's mark of a reveal counts, whatever has happened to its row" {
  has_peeked = each(true, false)
  row = json.encode(row_of(9, "Ar Erg"))
  for form in [row] + damaged_forms(json.parse(row).root(), "[7]") {
    text = `{"shows":{"bird-tool-fruit-1":{"draft":{"row":ROW,"has_peeked":MARK},"stars":2}}}`
    found = read_progress(text.replace("ROW", form).replace("MARK", "{has_peeked}")) else Progress()
    expect found.is_revealed(season[0].bill) == has_peeked and found.stars(season[0].bill) == 2
    expect read_progress(json.encode(found)) == found
  }
}

// Rows for The Dawn Chorus, with the stars that each earns. The theater's is ASTER, ASPEN and TERN.
table Cast        | notation: Str                     | trio: Str  | stars: Int {
  theaters        | "Arg Srg Pg Trb Ergb Rrb Ngb"     | "theaters" | 3
  unlisted        | "Arg Srg Trb Pg Ergb Ngb Rr"      | "none"     | 0
  theaters_split  | "Ar Ag Srg Pg Trb Ergb Rrb Ngb"   | "theaters" | 2
  lilac           | "Lrgb Ir Lr Argb Rgb Crg Hg Kb"   | "lilac"    | 2
  lilac_reordered | "Lr Ir Lrgb Argb Rgb Kb Crg Hg"   | "lilac"    | 2
  lilac_split     | "Lr Lgb Ir Lr Argb Rgb Crg Hg Kb" | "lilac"    | 1
}

type Step = cast(Cast) | reveal_row | remove | reload

// Each step comes from a tab of its own, which hasn't heard of any reveal.
test "the repertoire matches a plain list of the rows that earned stars" (steps: List<Step>) {
  show = Show(season[3].bill)
  var progress = Progress(), earners = List<Cast>(), is_revealed = false
  for step in steps {
    match step {
      :cast(cast) => {
        progress.record(Play(show, Draft { row: row_of(9, cast.notation) }, is_revealed: false))
        if cast.stars > 0 and not (is_revealed and cast.trio == "theaters") { earners.push(cast) }
      }
      :reveal_row => {
        var play = Play(show, none, is_revealed: false)
        play.reveal_row()
        progress.record(play)
        is_revealed = true
      }
      :remove => progress.remove(show)
      :reload => progress = read_progress(json.encode(progress)) else panic("it was just written")
    }

    repertoire = Repertoire(show.lists, show.stands, progress.finds(show.bill))
    expect repertoire.count() == Set.of(earners.map(cast => Text(cast.trio))).size
    for cast in earners {
      best = earners.filter(other => other.trio == cast.trio).sorted_by(other => -other.stars)[0]
      expect repertoire.find_of(find_of(cast.notation).words()) == find_of(best.notation)
    }
  }
}

test "other shows are listed from the latest move, and an earlier version's come last" {
  bills = List.filled_by(4, surprise)
  var progress = three_shows()
  for code in [code_of(bills[0]), "junk", "bird-tool-fruit-02", code_of(bills[1])] {
    progress.shows[code] = entry_with(1)
  }

  for at in [2, 3, 0, 2] {
    progress.record(Play(Show(bills[at]), none, is_revealed: false))
  }

  progress.count_saved_row(Show(bills[1]))
  expected = [2, 0, 3, 1].map(at => bills[at])
  text = json.encode(progress)
  for saved in [text, text.replace(`"stars":1`, `"stars":"damaged"`)] {
    expect read_progress(saved)?.other_shows() == expected
  }
}

type Visit = move | open | remove | reload

// Setting up a show is too slow to do for each generated input, so this takes one long walk.
test "other shows match a plain list of the moves and removals" {
  shows = List.filled_by(4, seed => Show(surprise(seed)))
  var progress = Progress(), listed = List<Int>(), rng = random.new(1)
  for _ in 0..1000 {
    chosen = rng.below(shows.size)
    match Visit.all[rng.below(Visit.all.size)] {
      :move => {
        draft = Draft { row: row_of(shows[chosen].stands, "Ar") }
        progress.record(Play(shows[chosen], draft, is_revealed: false))
        listed = [chosen] + listed.filter(other => other != chosen)
      }
      :open => progress.count_saved_row(shows[chosen])
      :remove => {
        progress.remove(shows[chosen])
        listed.retain(other => other != chosen)
      }
      :reload => progress = read_progress(json.encode(progress)) else panic("it was just written")
    }

    expect progress.other_shows() == listed.map(at => shows[at].bill)
    for at, show in shows {
      has_a_row = progress.draft(show.bill) is some(draft) and draft != Draft(show.stands)
      expect has_a_row == listed.has(at)
    }
  }
}

test "removing a show counts an earlier version's row, unless a reveal has made it earn nothing" {
  is_revealed = each(false, true)
  (show, row) = (Show(season[3].bill), Cast.theaters.notation)
  var progress = Progress()
  progress.shows[code_of(show.bill)] = Entry {
    draft: Draft { row: row_of(9, row) },
    stars: 3,
    is_revealed,
  }

  progress.remove(show)
  expect progress.draft(show.bill) == Draft(9)
  expect progress.finds(show.bill) == if is_revealed { [] } else { [find_of(row)] }
}
