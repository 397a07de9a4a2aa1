// Helpers that play a show through its controls.
import test_tabs { BrowserTab, css, open_tab, wait }
import ./rules/light { Lamp }

// Tabs share their storage unless they name different browsers. Few frames make a test quicker.
pub fn open_page(address: Str, browser: Str = "tab") -> BrowserTab {
  tab = open_tab(address, browser: browser)
  tab.set_frame_rate(4)
  tab
}

pub fn open_lobby(browser: Str = "tab") -> BrowserTab { open_page("/", browser: browser) }

pub fn open_show(code: Str, browser: Str = "tab") -> BrowserTab {
  open_page("/?show={code}", browser: browser)
}

pub fn opening_night(browser: Str = "tab") -> BrowserTab {
  open_show("bird-tool-fruit-1", browser: browser)
}

pub fn type_in(tab: BrowserTab, letters: Str) {
  for letter in letters.lower_ascii().chars { tab.press("{letter}") }
}

// Holds a key down until it has repeated five times, this far apart.
pub fn hold_key(tab: BrowserTab, key: Str, gap: Duration = 0s) {
  tab.key_down(key)
  for _ in 0..5 {
    wait(gap)
    tab.key_repeat(key)
  }

  tab.key_up(key)
}

pub fn hold_enter(tab: BrowserTab, target: Str, gap: Duration = 0s) {
  tab.focus(target)
  hold_key(tab, "enter", gap: gap)
}

// The second tap lands on the same spot, whatever has come under it.
pub fn double_tap(tab: BrowserTab, target: Str) {
  tab.focus(target)
  spot = tab.bounding_box(target)
  tab.tap(target)
  front = css(if tab.count(css("dialog")) > 0 { "dialog" } else { ".dark" })
  box = tab.bounding_box(front)
  tab.finger_down(front, spot.x + spot.width / 2.0 - box.x, spot.y + spot.height / 2.0 - box.y)
  tab.finger_up()
}

// Picks each word, and presses its tiles from left to right.
pub fn cast(tab: BrowserTab, words: [Str]) {
  for word in words {
    tab.click(answer(word))
    for number in 1..=word.size { tab.click(tile(word, number)) }
  }
}

// Types a row such as "Hrg Er Ob" onto a clear stage, and tints it with the beads. It's all typed
// first, or a shorter row might earn stars on the way.
pub fn build(tab: BrowserTab, notation: Str) {
  parts = notation.split(' ').list()
  for part in parts { type_in(tab, part[..1]) }

  for stand, part in parts {
    for lamp in Lamp.all.filter(lamp => not part.has(lamp.name[0])) {
      tab.click("{part[..1]} on stand {stand + 1} blocks {lamp.name}")
    }
  }
}

// Takes all three hints, and then the theater's row.
pub fn reveal_row(tab: BrowserTab) {
  for label in ["Hint", "Hint", "Hint", "Hint", "Reveal"] { tab.click(label) }
}

// A word's label goes on with a count, once the hunt is on.
pub fn answer(word: Str) -> Text {
  css(".answer:is([aria-label={word}], [aria-label^='{word},'])")
}

pub fn picks(tab: BrowserTab) -> List<Text> {
  Lamp.all
    .map(lamp => tab.texts(css(".lamp-{lamp.name} .answer[aria-pressed=true] span")).join(""))
    .filter(word => word != "")
}

pub fn tile(word: Str, number: Int) -> Text {
  css(".tile[aria-label*='letter {number} of {word}']")
}

// The three shadows, from the canvas's description.
pub fn shadows(tab: BrowserTab) -> List<Text> {
  sentences = tab.name_of(css("canvas")).split('.').list()
  sentences[..3].map(sentence => Text(sentence.cut_last(' ').1 else ""))
}

pub fn prompt(tab: BrowserTab) -> Text { tab.texts(css(".prompter p")).join(" ") }

pub fn news(tab: BrowserTab) -> Text { tab.texts(css(".news")).join(" ") }

pub fn rating(tab: BrowserTab) -> Text { tab.name_of(css(".rating")) }

// Leaves the show, and reads the season's stars in the lobby.
pub fn stars_in_lobby(tab: BrowserTab) -> Text {
  tab.click("All shows")
  tab.texts(css("h2 span")).join(" ")
}

// The count on the repertoire's button, such as "2 of 135".
pub fn found(tab: BrowserTab) -> Text { tab.texts(css(".count")).join(" ") }

pub fn open_list(tab: BrowserTab) { tab.click(css(".count")) }

// Opens the repertoire, reads each line's words, row and stars, and closes it.
pub fn read_list(tab: BrowserTab) -> List<Text> {
  open_list(tab)
  lines = List.filled_by(tab.count(css(".find")), at => {
    line = "dialog li:nth-child({at + 1})"
    words = tab.texts(css("{line} .words span")).join(" ")
    row = tab.texts(css("{line} .glass span")).join("")
    "{words}, {row}, {tab.count(css("{line} .earned"))}"
  })

  tab.click("Close")
  lines
}

pub fn hint_until_asked(tab: BrowserTab) {
  while tab.count(css("dialog")) == 0 { tab.click("Hint") }
}

// What the lobby says of the finds in a show of the season.
pub fn finds_in_lobby(tab: BrowserTab, place: Int) -> Text {
  tab.texts(css("ol:first-of-type li:nth-child({place}) .finds")).join(" ")
}

// Each of the other shows, with its stars at the end.
pub fn other_shows(tab: BrowserTab) -> List<Text> {
  List.filled_by(tab.count(css(".others li")), at => {
    line = ".others li:nth-child({at + 1})"
    "{tab.texts(css("{line} :is(b, small)")).join(", ")}, {tab.count(css("{line} .earned"))}"
  })
}
