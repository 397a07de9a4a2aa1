import ./merging { merge }
import ./notation { find_of }
import ./program { season, surprise }

test "the lobby's tally is that of the show itself" {
  bill = (season.map(entry => entry.bill) + List.filled_by(12, surprise))[each(0..24)]
  finds = Show(bill).fitting_trios.map(words => Find(merge(words)))
  expect tally(bill, finds + finds) == Tally { found: finds.size, is_full_house: true }
  expect tally(bill, finds[1..]) == Tally { found: finds.size - 1, is_full_house: false }

  // Of all 1,728 trios, those that need too many stands don't count.
  expect tally(bill, all_trios(lists_for(bill)).map(words => Find(merge(words)))).found
    == finds.size
}

test "a row that the show wouldn't accept doesn't complete a full house" {
  (fitting, too_long) = ("Cgb Argb Nrb Irg Sr Rg Ogb Erb", "Hg Cb Argb Nrgb Ogb Irg Sr Er Eb")
  expect tally(season[11].bill, [fitting, too_long].map(find_of))
    == Tally { found: 1, is_full_house: false }
}
