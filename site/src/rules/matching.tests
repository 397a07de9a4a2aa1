import ./notation { row_of }
import ./spelling { word_of }

fn for_green(word: Str, notation: Str) -> List<Match> {
  line_up(word_of(word), row_of(9, notation).glasses, :green)
}

expect for_green("RAKE", "Cr Rrg Ar Nr Er") == [:cast(1), :shareable(2), :missing, :shareable(4)]
expect for_green("AX", "") == [:missing, :missing]

test "a letter that's cast isn't given up for several that could be shared" {
  expect for_green("RAKE", "Eg Rr Ar Kr") == [:missing, :missing, :missing, :cast(0)]
}

test "a repeated letter goes where it lets most be shared" {
  expect for_green("LEVEL", "Vr Eg") == [:missing, :missing, :shareable(0), :cast(1), :missing]
}

test "a letter that's foreign, doubled or out of order is a stray" {
  expect strays(word_of("RAKE"), row_of(9, "Eg Rg Xg Ag Ag Zr Kg").glasses, :green) == [0, 2, 4]
}
