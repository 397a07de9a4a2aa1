// Helpers that play the first show through its controls.
import test_tabs { BrowserTab, css, open_tab }

pub fn opening_night() -> BrowserTab {
  tab = open_tab("/?show=bird-tool-fruit-1")
  tab.set_frame_rate(4)
  tab
}

// Picks each word, and presses its tiles from left to right.
pub fn cast(tab: BrowserTab, words: [Str]) {
  for word in words {
    tab.click(css(".answer[aria-label={word}]"))
    for number in 1..=word.size { tab.click(tile(word, number)) }
  }
}

// Takes all three hints, and then the theater's row.
pub fn give_up(tab: BrowserTab) {
  for label in ["Hint", "Hint", "Hint", "Reveal"] { tab.click(label) }
}

pub fn tile(word: Str, number: Int) -> Text {
  css(".tile[aria-label*='letter {number} of {word}']")
}

// The three shadows, from the canvas's description.
pub fn shadows(tab: BrowserTab) -> List<Text> {
  sentences = tab.name_of(css("canvas")).split('.').list()
  sentences[..3].map(sentence => Text(sentence.cut_last(' ').1 else ""))
}

pub fn prompt(tab: BrowserTab) -> Text { tab.texts(css(".prompter p")).join(" ") }
