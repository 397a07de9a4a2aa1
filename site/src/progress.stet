// What this browser remembers: each show's draft, its best stars, and whether it has been revealed.
import storage
import ./rules/drafts { Draft }
import ./rules/plays { Play }
import ./rules/program { season }
import ./rules/records { Progress, read_progress }
import ./rules/shows { Bill, Stars }

live saved = storage.slot("progress", Progress(), from_text: read_progress)

pub live season_stars = season.sum(entry => stars(entry.bill))
pub live first_unsolved = season.first_where(entry => stars(entry.bill) == 0)?.bill

pub fn stars(bill: Bill) -> Stars { @saved.value.stars(bill) }

pub fn draft(bill: Bill) -> Draft? { @saved.value.draft(bill) }

pub fn is_revealed(bill: Bill) -> Bool { @saved.value.is_revealed(bill) }

pub fn read_again() { @saved.read_again() }

// `change` starts from what was last saved, so another tab's stars are kept too.
pub fn save(play: Play) { @saved.change(it => it.record(play)) }
