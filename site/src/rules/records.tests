import ./notation { row_of }
import ./program { season }
import ./spelling { word_of }

fn entry_with(stars: Stars) -> Entry {
  var draft = Draft { row: row_of(9, "Ar Erg") }
  draft.pick(:blue, word_of("APPLE"))
  draft.place(:blue, 2)
  Entry { draft, stars, is_revealed: stars < 3 }
}

// The season's first three shows have one, two and three stars.
fn three_shows() -> Progress {
  var progress = Progress()
  for at in 0..3 {
    progress.shows[code_of(season[at].bill)] = entry_with(at + 1)
  }

  progress
}

test "what's saved reads back" {
  expect read_progress(json.encode(three_shows())) == three_shows()
}

// Each way of putting junk in place of one value, at any depth.
fn damaged_forms(node: json.Node, junk: Str) -> List<Text> {
  var forms: List<Text> = [junk], parts = List<json.Node>()
  if node.as_list() is some(items) {
    for item in items { parts.push(item) }
  }

  if node.as_object() is some(members) {
    for member in members { parts.push(member.value) }
  }

  whole = node.json()
  var end = 0
  for part in parts {
    start = end + (whole[end..].find_bytes(part.json()) else panic("a part is in its whole"))
    end = start + part.json().size
    for form in damaged_forms(part, junk) { forms.push("{whole[..start]}{form}{whole[end..]}") }
  }

  forms
}

test "damage anywhere in a show's entry costs only the part that it's in" {
  junk = each("null", "-1", "0", "1.5", "false", `"x"`, "[7]", `{}`)
  (saved, entry) = (three_shows(), entry_with(2))
  for damaged in damaged_forms(json.parse(json.encode(entry)).root(), junk) {
    found = read_progress(json.encode(saved).replace(json.encode(entry), damaged)) else Progress()
    for bill in [season[0].bill, season[2].bill] {
      expect found.stars(bill) == saved.stars(bill) and found.draft(bill) == saved.draft(bill)
      expect found.is_revealed(bill) == saved.is_revealed(bill)
    }

    if damaged.contains(`"stars":2`) { expect found.stars(season[1].bill) == 2 }
    expect found.is_revealed(season[1].bill) == damaged.contains(`"is_revealed":true`)
    if damaged.contains(json.encode(entry.draft)) {
      expect found.draft(season[1].bill) == entry.draft
    }
  }
}

test "an earlier version's mark of a reveal counts, whatever has happened to its row" {
  has_peeked = each(true, false)
  row = json.encode(row_of(9, "Ar Erg"))
  for form in [row] + damaged_forms(json.parse(row).root(), "[7]") {
    text = `{"shows":{"bird-tool-fruit-1":{"draft":{"row":ROW,"has_peeked":MARK},"stars":2}}}`
    found = read_progress(text.replace("ROW", form).replace("MARK", "{has_peeked}")) else Progress()
    expect found.is_revealed(season[0].bill) == has_peeked and found.stars(season[0].bill) == 2
    expect read_progress(json.encode(found)) == found
  }
}
