// A show is one puzzle: three lists of answers, and a number of stands.
import ./light { Lamp, Trio, trio_of }
import ./merging { merge, stands_needed }
import ./rows { Glass, cast_by, shadow }
import ./spelling { Word }
import ./subjects { Subject }

// How many stands a show has beyond the fewest that would do.
pub type Spare = Int where 0 <= it <= 2
pub type Stars = Int where 0 <= it <= 3

// What the theater asks for.
pub data Bill { subjects: Trio<Subject>, spare: Spare } where are_different(subjects)

pub fn are_different(trio: Trio<Subject>) -> Bool {
  trio.red != trio.green and trio.green != trio.blue and trio.blue != trio.red
}

pub type Show {
  pub readonly lists: Trio<List<Word>>,
  pub readonly stands: Size,
  // This is the row that the game merged itself, from the trio that needs the fewest stands.
  pub readonly house_row: List<Glass>,
  pub readonly fitting_trios: Int,
}
  // No show is impossible.
  claim is_answer(@lists, @stands, @house_row)

spec fn is_answer(lists: Trio<List<Word>>, stands: Int, glasses: [Glass]) -> Bool {
  glasses.size <= stands and every lamp: Lamp {
    any word in lists.at(lamp) { cast_by(glasses, lamp) == word }
  }
}

pub fn Show.new(bill: Bill) -> Show {
  claim result.stands == result.house_row.size + bill.spare

  lists = trio_of(lamp => bill.subjects.at(lamp).answers())
  trios = all_trios(lists)
  needs = trios.map(stands_needed)
  fewest = needs.min() else panic("no list is empty")
  house_row = merge(trios[needs.find(fewest) else panic("the least is in the list")])
  stands = house_row.size + bill.spare
  Show { lists, stands, house_row, fitting_trios: needs.count(need => need <= stands) }
}

fn all_trios(lists: Trio<List<Word>>) -> List<Trio<Word>> {
  claim every trio in result {
    every lamp: Lamp { lists.at(lamp).has(trio.at(lamp)) }
  }

  lists.red.flat_map(red => {
    lists.green.flat_map(green => lists.blue.map(blue => Trio { red, green, blue }))
  })
}

pub fn Show.is_listed(self, lamp: Lamp, word: Word) -> Bool { @lists.at(lamp).has(word) }

// Any listed answers that fit are accepted, whether or not they're the game's own.
pub fn Show.accepts(self, glasses: [Glass]) -> Bool {
  claim result == is_answer(@lists, @stands, glasses)

  glasses.size <= @stands and Lamp.all.all(lamp => @is_listed(lamp, shadow(glasses, lamp)))
}

// A row as short as the game's own earns three stars, and each further stand costs one.
pub fn Show.stars(self, glasses: [Glass]) -> Stars {
  claim (result > 0) == @accepts(glasses)
  claim (result == 3) == (@accepts(glasses) and glasses.size <= @house_row.size)

  if not @accepts(glasses) { return 0 }
  extra = glasses.size - @house_row.size
  if extra <= 0 { 3 } else if extra == 1 { 2 } else { 1 }
}
