import ./spelling { spell }

test "each list has twelve words in capitals, in alphabetical order" {
  for subject in Subject.all {
    expect subject.answers().size == 12
    expect subject.answers().map(word => spell(word)).sorted().join(" ") == subject.listing
    expect subject.answers().all(word => 4 <= word.size <= 7)
  }
}

test "no word is on two lists" {
  words = Subject.all.flat_map(subject => subject.answers())
  expect Set.of(words).size == words.size
}
