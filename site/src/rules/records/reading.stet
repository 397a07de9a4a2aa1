// Reads a saved record, even one that's damaged or from an earlier version of the page.
part of records

// Earlier versions of the page marked a reveal by this field of the draft, which decoding skips.
const earlier_mark = "has_peeked"

// Returns none if nothing in the text can be read.
pub fn read_progress(text: Str) -> Progress? {
  if text.contains(earlier_mark) { return salvage(text) }
  progress = json.decode_saved<Progress>(text) catch _ { return salvage(text) }

  // Decoding takes a missing table for an empty one.
  if progress.shows.is_empty() { salvage(text) } else { progress }
}

// Reads each part of each entry by itself, so that damage to one costs no other.
fn salvage(text: Str) -> Progress? {
  document = json.parse(text) catch _ { return none }
  var progress = Progress()
  for show in try document.at("shows").as_object() {
    // A draft with no stands suits no show, so it's set aside like any other that doesn't.
    draft = show.value.at("draft").decode<Draft>() catch _ { Draft(0) }
    stars = show.value.at("stars").decode<Stars>() catch _ { 0 }
    is_revealed = show.value.at("is_revealed").as_bool() == true
      or show.value.at("draft").at(earlier_mark).as_bool() == true
    finds = (show.value.at("finds").as_list() else json.no_items).filter_map(
      find => Find.read(try find.as_text())
    )
    is_removed = show.value.at("is_removed").as_bool() == true
    progress.shows[show.name] = Entry { draft, stars, is_revealed, finds, is_removed }
  }

  has_read_any = progress.shows.any((_, entry) => entry != Entry { draft: Draft(0), stars: 0 })
  if has_read_any or progress.shows.is_empty() { progress } else { none }
}
