// Helpers that read the browser's save, or put another in its place.
import json
import test_tabs { BrowserTab }
import ./rules/drafts { Draft }
import ./rules/notation { row_of }
import ./rules/program { season }
import ./rules/records { read_progress }
import ./rules/shows { Show }

// One show, as today's page saves it. Finds are rows such as "Cr Gb Rrgb". A show with no draft is
// a damaged one, whose other parts are still read.
pub data SavedShow {
  code: Text,
  draft: Draft? = none,
  stars: Int = 0,
  is_revealed: Bool = false,
  finds: List<Text> = [],
}

// The shows are in the order of their latest moves, so the lobby lists the last one first.
pub fn save_of(shows: [SavedShow]) -> Text {
  entries = shows.map(show => {
    entry = json.fill(
      `{"draft":?,"stars":?,"is_revealed":?,"finds":?,"is_removed":false}`,
      show.draft,
      show.stars,
      show.is_revealed,
      show.finds,
    )
    "{json.quote(show.code)}:{entry}"
  })

  `{"shows":{` + entries.join(",") + "}}"
}

test "a save that's made here is written as the page would write it" {
  show = SavedShow { code: "dog-gem-city-1", draft: Draft(9), stars: 2, finds: ["Ar Bgb"] }
  expect read_progress(save_of([show])).map(it => json.encode(it)) == save_of([show])
}

pub fn stored_save(tab: BrowserTab) -> Text? { tab.stored(:local, "progress") }

// The tab hears of it as of another tab's save. A tab that was frozen wouldn't have.
pub fn store_save(tab: BrowserTab, save: Str?, is_heard: Bool = true) {
  tab.store(:local, "progress", save, is_heard: is_heard)
}

pub fn store_shows(tab: BrowserTab, shows: [SavedShow], is_heard: Bool = true) {
  store_save(tab, save_of(shows), is_heard: is_heard)
}

// The stage is left clear, since a draft with no stands suits no show.
pub fn store_finds(tab: BrowserTab, code: Str, finds: List<Text>) {
  store_shows(tab, [SavedShow { code, draft: Draft(0), stars: 3, finds }])
}

// The saves below are written out, as browsers have them from earlier versions of the page.

// From before a reveal counted for good, when a show had only a draft and stars.
pub const stars_before_lasting_reveals = """
  \{"shows":\{
    "bird-tool-fruit-1":\{"draft":\{"row":\{"stands":9,"glasses":[]}},"stars":3},
    "gem-metal-weather-2":\{"draft":\{"row":\{"stands":9,"glasses":[]}},"stars":1}}}
  """

// From that same version, which marked a reveal in the draft. Opening Night has the theater's row.
pub fn theaters_row_before_lasting_reveals(has_peeked: Bool, stars: Int) -> Text {
  draft = Draft.revealed(Show(season[0].bill))
  json.fill(
    `{"shows":{"bird-tool-fruit-1":{"draft":{"row":?,"picks":?,"has_peeked":?},"stars":?}}}`,
    draft.row,
    draft.picks,
    has_peeked,
    stars,
  )
}

// From before there were repertoires. Opening Night's row earns stars if it has that show's nine
// stands, and The Spice Route has been revealed.
pub fn season_before_repertoires(opening_stands: Size) -> Text {
  json.fill(
    `{"shows":{"bird-tool-fruit-1":{"draft":?,"stars":3,"is_revealed":false},"spice-city-boat-0":{"draft":?,"stars":3,"is_revealed":true}}}`,
    Draft { row: row_of(opening_stands, "Lb Wrg Rrg Ergb Mb Ob Nrgb Cg Hg") },
    Draft.revealed(Show(season[11].bill)),
  )
}

// Also from before there were repertoires. The first show's row earns stars.
pub fn other_shows_before_repertoires() -> Text {
  json.fill(
    `{"shows":{"flower-tree-bird-0":{"draft":?,"stars":3},"flower-tree-bird-1":{"draft":?,"stars":0}}}`,
    Draft { row: row_of(7, "Arg Srg Pg Trb Ergb Rrb Ngb") },
    Draft(8),
  )
}
