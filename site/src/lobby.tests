import test_tabs { css, open_tab, wait }

with test_tabs

test "the curtain rises on a bird, a tool and a fruit, with nine stands" {
  tab = open_tab("/")
  tab.click("Raise the curtain")
  expect tab.texts(css("hgroup > *"))
    == ["Opening Night", "Cast a bird, a tool and a fruit with 9 stands."]
  tab.back()
  expect tab.texts(css("h1")) == ["Three Shadows, Three Words"]
}

test "any show of the season can be opened, and left" {
  tab = open_tab("/")
  tab.click(css("li a", showing: "The Tempest"))
  expect tab.texts(css("hgroup > *"))
    == ["The Tempest", "Cast a boat, a fish and some weather with 8 stands."]
  tab.click("All shows")
  expect tab.count(css("li")) == 12
}

test "tonight's show is the same for everyone, and a surprise differs each time" {
  (tab, friend) = (open_tab("/"), open_tab("/", browser: "friend"))
  tab.click("Tonight’s show")
  friend.click("Tonight’s show")
  expect tab.address() == friend.address() and tab.texts(css("h1")) == ["Tonight’s Show"]

  tab.back()
  tab.click("Surprise me")
  first = tab.address()
  tab.back()
  tab.click("Surprise me")
  expect tab.address() != first and tab.texts(css("h1")) == ["By Request"]
}

test "a tab that's left open overnight offers the new night's show" {
  tab = open_tab("/")
  yesterday = tab.attribute("Tonight’s show", "href")
  tab.hide()
  wait(24h)
  tab.show()
  expect tab.attribute("Tonight’s show", "href") != yesterday
}

test "a damaged link leads to the lobby" {
  expect open_tab("/?show=bird-bird-pie").is_visible("Raise the curtain")
}
