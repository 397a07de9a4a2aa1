// The counts on the cards, of the trios that are left to find.
import test_tabs { BrowserTab, css }
import ./player { answer, cast, found, hint_until_asked, news, open_show, opening_night, picks }
import ./saves { store_finds }

with test_tabs

// Each word that isn't dimmed, with the count that's beside it.
fn bright_words(tab: BrowserTab) -> List<Text> {
  tab.texts(css(".answer:not(.spent)")).map(text => text.replace(" ", ""))
}

test "before the first find, the cards give nothing away, even after a reveal" {
  set_time_limit(120s)
  tab = open_show("boat-fish-weather-0")
  hint_until_asked(tab)
  tab.click("Reveal")
  expect tab.count(css(".answer small, .spent")) == 0 and tab.name_of(answer("SOLE")) == "SOLE"
}

test "each word counts the trios that can still be found with it" {
  set_time_limit(120s)
  tab = open_show("boat-fish-weather-0")
  cast(tab, ["GALLEY", "HAKE", "GALE"])
  expect found(tab) == "1 of 4"
  expect bright_words(tab) == ["CANOE2", "GALLEY1", "SOLE3", "GALE2", "SNOW1"]
  expect ["SOLE", "SNOW", "HAKE"].map(word => tab.name_of(answer(word)))
    == ["SOLE, 3 trios left to find", "SNOW, 1 trio left to find", "HAKE, 0 trios left to find"]

  hint_until_asked(tab)
  expect tab.has_text(css("dialog"), "a reveal rules out a full house")
  tab.click("Reveal")
  expect picks(tab) == ["CANOE", "SOLE", "GALE"] and found(tab) == "1 of 4"
  expect bright_words(tab) == ["CANOE1", "GALLEY1", "SOLE2", "GALE1", "SNOW1"]

  for words in [["CANOE", "SOLE", "SNOW"], ["GALLEY", "SOLE", "GALE"]] {
    tab.click("Clear the stage")
    cast(tab, words)
  }

  expect news(tab) == "A new trio: 3 of 4." and tab.count(css(".spent")) == 36
  tab.click(answer("YACHT"))
  expect picks(tab)[0] == "YACHT"
}

test "the counts move no button, at any width" {
  set_time_limit(120s)
  tab = opening_night()
  for width in [320, 740, 1280] {
    tab.resize(width, 800)
    store_finds(tab, "bird-tool-fruit-1", [])
    before = tab.bounding_boxes(css(".answer"))
    store_finds(tab, "bird-tool-fruit-1", ["Cr Gb Rrgb Argb Nr Kg Pb Ergb"])
    expect tab.count(css(".answer small")) == 36
    expect tab.bounding_boxes(css(".answer")) == before
  }
}
