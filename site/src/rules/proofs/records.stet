// Why removing a show leaves the rest of "Other shows" as it was.
part of records

// This is what the lobby would list, if it looked at only these codes.
spec fn listed_of(progress: Progress, codes: [Text]) -> [Bill] {
  codes.filter(code => not progress.is_removed(code)).reversed().filter_map(other_show)
}

proof fn codes_close_up(before: Progress, after: Progress, gone: Text, codes: [Text]) {
  decreases codes.size
  require every code in codes {
    after.is_removed(code) == (before.is_removed(code) or code == gone)
  }

  claim listed_of(after, codes) == listed_of(before, codes).filter(bill => code_of(bill) != gone)

  if codes.size > 0 {
    (earlier, latest) = (codes[..codes.size - 1], codes[codes.size - 1])
    codes_close_up(before, after, gone, earlier)
    prove listed_of(after, codes) == listed_of(after, [latest]) + listed_of(after, earlier)
    prove listed_of(before, codes) == listed_of(before, [latest]) + listed_of(before, earlier)
  }
}

proof fn the_rest_close_up(before: Progress, after: Progress, gone: Text) {
  require after.shows.keys() == before.shows.keys()
  require every code: Text {
    after.is_removed(code) == (before.is_removed(code) or (code == gone and before.shows.has(gone)))
  }

  claim after.other_shows() == before.other_shows().filter(bill => code_of(bill) != gone)

  codes_close_up(before, after, gone, before.shows.keys())
}
