import json

test "a find is saved in the notation of the tests, and reads back" (glasses: List<Glass>) {
  find = Find(
    [Glass { id: 7, letter: 'R', tint: Tint { red: true, green: false, blue: true } }] + glasses
  )
  expect json.encode(find).starts_with(`"Rrb`)
  expect json.try_decode<Find>(json.encode(find)) == find
}

test "damaged text is no find" {
  expect Find.read(each("", "C", "cr", "Cx", "Crr", "Crx", "Cr  Gb", "Cr ", "ér", "rC")) is none
}
