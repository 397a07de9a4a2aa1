// What this browser remembers: each show's draft, and the most stars that it has earned.
import json { Json }
import storage
import ./rules/drafts { Draft }
import ./rules/program { code_of, season }
import ./rules/shows { Bill, Stars }

data Entry { draft: Draft, stars: Stars }
Entry is Json

// The keys are the shows' codes.
data Progress { shows: Map<Text, Entry> = Map() }
Progress is Json

live saved = storage.slot("progress", Progress {})

pub live season_stars = season.sum(entry => stars(entry.bill))
pub live first_unsolved = season.first_where(entry => stars(entry.bill) == 0)?.bill

pub fn stars(bill: Bill) -> Stars { @saved.value.shows.get(code_of(bill))?.stars else 0 }

pub fn draft(bill: Bill) -> Draft? { @saved.value.shows.get(code_of(bill))?.draft }

pub fn save(bill: Bill, latest: Draft, earned: Stars) {
  code = code_of(bill)
  @saved.change(it => {
    best = it.shows.get(code)?.stars else 0
    it.shows[code] = Entry { draft: latest, stars: max(best, earned) }
  })
}
