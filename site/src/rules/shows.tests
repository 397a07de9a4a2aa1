import ./notation { row_of }
import ./spelling { spell }

const bill = Bill { subjects: Trio { red: :bird, green: :tool, blue: :fruit }, spare: 1 }

// These figures were worked out by a separate program.
test "a bird, a tool and a fruit get nine stands" {
  show = Show(bill)
  expect show.stands == 9
  expect show.fitting_trios.size == 135
  expect spell(show.theaters_row.map(glass => glass.letter)) == "CRDANKTE"
}

// The claims say nothing of a show that panics as it's set up.
test "a show can be set up with any subject, for any lamp" {
  first = each(0..Subject.all.size)
  subjects = trio_of(lamp => Subject.all[(first + Int(lamp) * 7) % Subject.all.size])
  show = Show(Bill { subjects, spare: 0 })
  expect show.stars(show.theaters_row) == 3
  for lamp in Lamp.all {
    cast = spell(shadow(show.theaters_row, lamp))
    expect " {subjects.at(lamp).listing} ".contains(" {cast} ")
  }
}

test "every trio that fits is accepted, and no other" {
  show = Show(bill)
  expect all_trios(show.lists).count(trio => show.accepts(merge(trio))) == 135
}

test "stars go by the stands that are used" {
  show = Show(Bill { ..bill, spare: 2 })
  expect show.stars(row_of(11, "Cr Gb Rrgb Argb Nr Kg Pb Ergb").glasses) == 3
  expect show.stars(row_of(11, "Cr Gb Rrgb Argb Nr Kg Pb Erg Eb").glasses) == 2
  expect show.stars(row_of(11, "Cr Gb Rrgb Argb Nr Kg Pb Er Eg Eb").glasses) == 1
  expect show.stars(row_of(11, "Cr Gb Rrgb Ar Agb Nr Kg Pb Er Eg Eb").glasses) == 0
}

test "a missing letter, an extra one or a wrong order is refused" {
  notation = each(
    "",
    "Cr Gb Rrgb Argb Nr Kg Pb Erg",
    "Crg Gb Rrgb Argb Nr Kg Pb Ergb",
    "Gb Rrgb Cr Argb Nr Kg Pb Ergb",
  )
  expect not Show(bill).accepts(row_of(9, notation).glasses)
}

test "another trio may tie with the theater's own, need another stand, or not fit at all" {
  expect Show(bill).best_other_stars() == 3
  subjects: Trio<Subject> = Trio { red: :flower, green: :tree, blue: :bird }
  expect Show(Bill { subjects, spare: 2 }).best_other_stars() == 2
  expect Show(Bill { subjects, spare: 0 }).best_other_stars() == 0
}
