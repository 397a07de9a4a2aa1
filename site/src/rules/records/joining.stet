// Joins what a tab couldn't save, while storage was full, to what other tabs have saved since.
part of records

// Takes in what a tab couldn't save. That tab built on `base`, and any change from there to this
// record is another tab's, and came later.
pub fn Progress.take_in(edit self, unsaved: Progress, base: Progress) {
  claim every bill: Bill { @stars(bill) == max(old @stars(bill), unsaved.stars(bill)) }
  claim every bill: Bill {
    @is_revealed(bill) == (old @is_revealed(bill) or unsaved.is_revealed(bill))
  }

  claim every bill: Bill {
    every find: Find {
      @finds(bill).has(find) == (old @finds(bill).has(find) or unsaved.finds(bill).has(find))
    }
  }

  // A row or a removal that another tab has saved wins, and otherwise the unsaved one does.
  claim every code: Text {
    is_theirs = (old self).has_changed(code, base) or not unsaved.shows.has(code)
    @draft_and_removal(code)
      == if is_theirs { old @draft_and_removal(code) } else { unsaved.draft_and_removal(code) }
  }

  @shows = @shows_with(unsaved, base)
}

fn Progress.shows_with(self, unsaved: Progress, base: Progress) -> Map<Text, Entry> {
  claim every code: Text {
    if @shows.get(code) is some(saved) {
      own = unsaved.shows.get(code) else saved
      saved.joined_to(own, @has_changed(code, base)) returns _
        and identical(result.get(code), some(saved.joined_to(own, @has_changed(code, base))))
    } else {
      identical(result.get(code), unsaved.shows.get(code))
    }
  }

  // The shows that other tabs have changed are taken out, so that they're put back last.
  var shows = copy unsaved.shows
  shows.retain((code, _) => not @has_changed(code, base))
  for code, saved in @shows {
    shows[code] = saved.joined_to(unsaved.shows.get(code) else saved, @has_changed(code, base))
  }

  shows
}

fn Entry.joined_to(self, unsaved: Entry, is_later: Bool) -> Entry {
  known = Set.of(@finds)
  Entry {
    draft: if is_later { @draft } else { unsaved.draft },
    stars: max(@stars, unsaved.stars),
    is_revealed: @is_revealed or unsaved.is_revealed,
    finds: @finds + unsaved.finds.filter(find => not known.has(find)),
    is_removed: if is_later { @is_removed } else { unsaved.is_removed },
  }
}

// There has been a move or a removal in the show. A reveal is a move even if the row stays the
// same.
fn Progress.has_changed(self, code: Str, base: Progress) -> Bool {
  entry = @shows.get(code) else return false
  @draft_and_removal(code) != base.draft_and_removal(code)
    or entry.is_revealed != base.shows.get(code)?.is_revealed
}

fn Progress.draft_and_removal(self, code: Str) -> (Draft, Bool)? {
  entry = try @shows.get(code)
  (entry.draft, entry.is_removed)
}
