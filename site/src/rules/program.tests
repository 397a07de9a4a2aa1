import ./shows { Show }

// These figures were worked out by a separate program.
test "the season gets harder" {
  shows = season.map(entry => Show(entry.bill))
  expect shows.map(show => Int(show.fitting_trios.size))
    == [135, 64, 55, 38, 37, 23, 20, 16, 14, 10, 4, 2]
  expect shows.map(show => Int(show.stands)) == [9, 9, 10, 9, 10, 10, 9, 10, 9, 9, 8, 8]
}

expect next_in_season(season[0].bill) == season[1].bill
expect next_in_season(season[11].bill) is none

test "a code names its bill" (bill: Bill) { expect parse_code(code_of(bill)) == bill }

// Progress is saved by code, so two shows that had the same one would share their stars.
test "no two bills have the same code" {
  var codes = Set<Text>()
  for red in Subject.all {
    for green in Subject.all {
      for blue in Subject.all {
        subjects = Trio { red, green, blue }
        if not are_different(subjects) { continue }
        for spare in 0..=2 { codes.add(code_of(Bill { subjects, spare })) }
      }
    }
  }

  expect codes.size == 20 * 19 * 18 * 3
}

test "a damaged code names nothing" {
  code = each("", "bird-tool-fruit", "bird-bird-fruit-1", "bird-tool-pie-1", "bird-tool-fruit-3")
  expect parse_code(code) is none
}

test "the nightly show changes every day of a year" {
  var date = time.Date.parse("2027-01-01") else panic("it's a date")
  for _ in 0..365 {
    tomorrow = date.plus_days(1) else panic("it's in range")
    expect nightly(date) != nightly(tomorrow)
    date = tomorrow
  }
}
