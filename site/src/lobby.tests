import test_tabs { css, wait }
import ./player { build, news, open_lobby, open_show, other_shows }
import ./rules/drafts { Draft }
import ./rules/program { place_in_season, season, surprise }
import ./saves { SavedShow, store_shows }

with test_tabs

test "the curtain rises on a bird, a tool and a fruit, with nine stands" {
  tab = open_lobby()
  tab.click("Raise the curtain")
  expect tab.texts(css("hgroup > *"))
    == ["Opening Night", "Cast a bird, a tool and a fruit with 9 stands."]
  tab.back()
  expect tab.texts(css("h1")) == ["Three Shadows, Three Words"]
}

test "any show of the season can be opened, and left" {
  tab = open_lobby()
  tab.click(css("li a", showing: "The Tempest"))
  expect tab.texts(css("hgroup > *"))
    == ["The Tempest", "Cast a boat, a fish and some weather with 8 stands."]
  tab.click("All shows")
  expect tab.count(css("li")) == 12
}

test "Play on leads to the first show with no star, or else back to Opening Night" {
  set_time_limit(120s)
  tab = open_lobby()
  for (played, total) in [(season[1..2], "1 of 36 stars"), (season[..], "12 of 36 stars")] {
    store_shows(tab, played.map(it => SavedShow {
      code: code_of(it.bill),
      draft: Draft(0),
      stars: 1,
    }))

    expect tab.is_visible(total)
    tab.click("Play on")
    expect tab.texts(css("h1")) == ["Opening Night"]
    tab.click("All shows")
  }
}

test "tonight's show is the same for everyone, and a surprise differs each time" {
  set_time_limit(120s)
  (tab, friend) = (open_lobby(), open_lobby(browser: "friend"))
  tab.click("Tonight’s show")
  friend.click("Tonight’s show")
  expect tab.address() == friend.address() and tab.texts(css("h1")) == ["Tonight’s Show"]

  tab.back()
  tab.click("Surprise me")
  first = tab.address()
  tab.back()
  tab.click("Surprise me")
  expect tab.address() != first and tab.texts(css("h1")) == ["By Request"]
}

test "a tab that's left open overnight offers the new night's show" {
  set_time_limit(120s)
  tab = open_lobby()
  yesterday = tab.attribute("Tonight’s show", "href")
  tab.hide()
  wait(24h)
  tab.show()
  expect tab.attribute("Tonight’s show", "href") != yesterday
}

test "a damaged link leads to the lobby" {
  expect open_show("bird-bird-pie").is_visible("Raise the curtain")
}

test "other shows are listed by their latest move, and opening one isn't a move" {
  set_time_limit(120s)
  tab = open_show("flower-tree-bird-0")
  build(tab, "Arg Srg Pg Trb Ergb Rrb Ngb")
  expect news(tab) == "A new trio: 1 of 1. Full house!"
  tab.visit("/?show=dog-gem-city-1")
  tab.press("a")
  for code in ["fish-metal-dance-1", "flower-tree-bird-0"] { tab.visit("/?show={code}") }

  tab.click("All shows")
  dog = "dog gem city, 1 spare stand, 0"
  flower = "flower tree bird, 0 spare stands, 1 found · Full house, 3"
  expect other_shows(tab) == [dog, flower]
  expect tab.texts(css("h2")) == ["The season 0 of 36 stars", "Other shows"]
  for label in [css(".others a", showing: "flower"), "Clear the stage", "All shows"] {
    tab.click(label)
  }

  expect other_shows(tab) == [flower, dog]
}

test "a lobby in another tab follows a move that only changes the order" {
  tab = open_lobby()
  (dog, fish) = ("dog-gem-city-1", "fish-metal-dance-1")
  for (codes, latest) in [([dog, fish], "fish"), ([fish, dog], "dog")] {
    store_shows(tab, codes.map(code => SavedShow { code, stars: 1 }))
    expect other_shows(tab)[0].starts_with(latest)
  }
}

test "of 5,000 other shows, ten are shown, and the pages lead to the rest" {
  set_time_limit(120s)
  bills = List.filled_by(12_000, surprise).filter(bill => place_in_season(bill) is none)
  codes = Set.of(bills.map(code_of)).keys()[..5000]
  tab = open_lobby()
  shows = codes.map(code => SavedShow { code, draft: Draft(9), stars: 1, finds: ["Ar Brg"] })
  store_shows(tab, shows)
  tab.resize(320, 640)
  for (label, latest) in [("Page 1", 4999), ("Next page", 4989), ("Page 500", 9)] {
    tab.click(label)
    expect tab.count(css(".others li")) == 10 and not tab.overflows_horizontally(css("html"))
    expect tab.attribute(css(".others li:first-child a"), "href") == "?show={codes[latest]}"
  }

  store_shows(tab, [SavedShow { code: "dog-gem-city-1", stars: 1 }])
  expect other_shows(tab) == ["dog gem city, 1 spare stand, 1"]
}
