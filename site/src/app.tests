import test_tabs { css, open_tab }

with test_tabs

test "the lobby's stage casts three words" {
  tab = open_tab("/")
  expect tab.name_of(css("canvas"))
    == "The red lamp casts THREE. The green lamp casts SHARED. The blue lamp casts SHADES."
}
