// A show is one puzzle: three lists of answers, and a number of stands.
import ./light { Lamp, Trio, trio_of }
import ./merging { fewest_stands, merge, no_row_is_shorter, stands_needed }
import ./rows { Glass, cast_by, shadow }
import ./spelling { Word }
import ./subjects { Subject }

// How many stands a show has beyond the fewest that would do.
pub type Spare = Int where 0 <= it <= 2
pub type Stars = Int where 0 <= it <= 3

// What the theater asks for.
pub data Bill { subjects: Trio<Subject>, spare: Spare } where are_different(subjects)

pub fn are_different(trio: Trio<Subject>) -> Bool {
  trio.red != trio.green and trio.green != trio.blue and trio.blue != trio.red
}

pub type Show {
  pub readonly bill: Bill,
  pub readonly lists: Trio<List<Word>>,
  pub readonly stands: Size,
  // This is the row that the game merged itself, from the trio that needs the fewest stands.
  pub readonly theaters_row: List<Glass>,
  // This is a shortest row of any other trio, whether or not it fits.
  runner_up: List<Glass>,
  pub readonly fitting_trios: List<Trio<Word>>,
}
  claim every lamp: Lamp { @lists.at(lamp) == @bill.subjects.at(lamp).answers() }
  claim @stands == @theaters_row.size + @bill.spare
  // No show is impossible.
  claim is_answer(@lists, @stands, @theaters_row)
  // No answer is shorter than the theater's own, whichever listed words it casts.
  claim every glasses: List<Glass> {
    if is_answer(@lists, @stands, glasses) { @theaters_row.size <= glasses.size }
  }
  claim is_answer(@lists, @runner_up.size, @runner_up) and not cast_alike(@runner_up, @theaters_row)
  claim every glasses: List<Glass> {
    if is_answer(@lists, @stands, glasses) and not cast_alike(glasses, @theaters_row) {
      @runner_up.size <= glasses.size
    }
  }
  claim every trio: Trio<Word> {
    if is_from(@lists, trio) { @theaters_row.size <= fewest_stands(trio) }
  }
  claim not @fitting_trios.is_empty()
  claim every trio: Trio<Word> { @fitting_trios.has(trio) == fits(@lists, @stands, trio) }

// Some row of no more than these stands casts the trio, and its words are on their lists.
pub spec fn fits(lists: Trio<List<Word>>, stands: Int, trio: Trio<Word>) -> Bool {
  is_from(lists, trio) and fewest_stands(trio) <= stands
}

spec fn cast_alike(first: [Glass], second: [Glass]) -> Bool {
  every lamp: Lamp { cast_by(first, lamp) == cast_by(second, lamp) }
}

pub spec fn is_answer(lists: Trio<List<Word>>, stands: Int, glasses: [Glass]) -> Bool {
  glasses.size <= stands and every lamp: Lamp {
    any word in lists.at(lamp) { cast_by(glasses, lamp) == word }
  }
}

pub fn lists_for(bill: Bill) -> Trio<List<Word>> {
  trio_of(lamp => bill.subjects.at(lamp).answers())
}

pub fn Show.new(bill: Bill) -> Show {
  claim result.bill == bill
  claim result.fitting_trios.size
    == all_trios(result.lists).count(trio => fewest_stands(trio) <= result.stands)

  lists = lists_for(bill)
  trios = all_trios(lists)
  needs = trios.map(stands_needed)
  fewest = needs.min() else panic("no list is empty")
  theaters_trio = trios[needs.find(fewest) else panic("the least is in the list")]
  theaters_row = merge(theaters_trio)
  next_trio = next_best(trios, needs, theaters_trio)
  runner_up = merge(next_trio)
  prove is_from(lists, next_trio)
  prove is_answer(lists, runner_up.size, runner_up)
  stands = theaters_row.size + bill.spare
  prove every glasses: List<Glass> {
    if is_answer(lists, stands, glasses) { fewest <= glasses.size }
  } by {
    no_answer_is_shorter(lists, stands, glasses, fewest)
  }

  prove every glasses: List<Glass> {
    if is_answer(lists, stands, glasses) and not cast_alike(glasses, theaters_row) {
      runner_up.size <= glasses.size
    }
  } by {
    words = listed_words(lists, glasses)
    no_row_is_shorter(words, glasses)
    prove trios.has(words) and words != theaters_trio
  }

  Show {
    bill,
    lists,
    stands,
    theaters_row,
    runner_up,
    fitting_trios: trios_within(trios, needs, stands),
  }
}

fn trios_within(trios: [Trio<Word>], needs: [Int], stands: Int) -> List<Trio<Word>> {
  proved require needs.size == trios.size
  proved require every at, trio in trios { needs[at] == fewest_stands(trio) }
  claim result == trios.filter(trio => fewest_stands(trio) <= stands)

  var within = List<Trio<Word>>()
  for at, trio in trios {
    if needs[at] <= stands { within.push(trio) }
  }

  within
}

fn next_best(trios: [Trio<Word>], needs: [Int], best: Trio<Word>) -> Trio<Word> {
  proved require needs.size == trios.size
  proved require every at, trio in trios { needs[at] == fewest_stands(trio) }
  claim trios.has(result) and result != best
  claim every trio in trios { trio == best or fewest_stands(result) <= fewest_stands(trio) }

  others = List.filled_by(trios.size, at => at).filter(at => trios[at] != best)
  trios[others.min_by(at => needs[at]) else panic("every list has several words")]
}

proof fn no_answer_is_shorter(lists: Trio<List<Word>>, stands: Int, glasses: [Glass], fewest: Int) {
  require is_answer(lists, stands, glasses)
  require every trio: Trio<Word> {
    if is_from(lists, trio) { fewest <= fewest_stands(trio) }
  }

  claim fewest <= glasses.size

  no_row_is_shorter(listed_words(lists, glasses), glasses)
}

spec fn listed_words(lists: Trio<List<Word>>, glasses: [Glass]) -> Trio<Word> {
  trio_of(lamp => lists.at(lamp).first_where(word => cast_by(glasses, lamp) == word) else Word())
}

pub spec fn is_from(lists: Trio<List<Word>>, trio: Trio<Word>) -> Bool {
  every lamp: Lamp { lists.at(lamp).has(trio.at(lamp)) }
}

pub fn all_trios(lists: Trio<List<Word>>) -> List<Trio<Word>> {
  claim every trio in result { is_from(lists, trio) }
  claim every trio: Trio<Word> {
    if is_from(lists, trio) { result.has(trio) }
  }

  claim result.size == lists.red.size * lists.green.size * lists.blue.size

  var trios = List<Trio<Word>>()
  for red in lists.red { trios.append(trios_with(lists, red)) }

  trios
}

fn trios_with(lists: Trio<List<Word>>, red: Word) -> List<Trio<Word>> {
  claim every trio: Trio<Word> {
    if is_from(lists, trio) and trio.red == red { result.has(trio) }
  }

  claim result.size == lists.green.size * lists.blue.size

  var trios = List<Trio<Word>>()
  for green in lists.green {
    trios.append(lists.blue.map(blue => Trio { red, green, blue }))
  }

  trios
}

pub fn Show.is_listed(self, lamp: Lamp, word: Word) -> Bool { @lists.at(lamp).has(word) }

// The row casts the theater's own three words, in whatever order its glass stands.
pub spec fn Show.is_theaters_trio(self, glasses: [Glass]) -> Bool {
  cast_alike(glasses, @theaters_row)
}

// Any listed answers that fit are accepted, whether or not they're the theater's own.
pub fn Show.accepts(self, glasses: [Glass]) -> Bool {
  claim result == is_answer(@lists, @stands, glasses)

  is_accepted(@lists, @stands, glasses)
}

pub fn is_accepted(lists: Trio<List<Word>>, stands: Int, glasses: [Glass]) -> Bool {
  claim result == is_answer(lists, stands, glasses)

  glasses.size <= stands and Lamp.all.all(lamp => lists.at(lamp).has(shadow(glasses, lamp)))
}

// A row as short as the theater's own earns three stars, and each further stand costs one.
pub fn Show.stars(self, glasses: [Glass]) -> Stars {
  claim (result > 0) == @accepts(glasses)
  claim (result == 3) == (@accepts(glasses) and glasses.size <= @theaters_row.size)
  claim if result > 0 { result == 3 - (glasses.size - @theaters_row.size) }

  // The page says of three stars that no row is shorter.
  claim every other: List<Glass> {
    if result == 3 and is_answer(@lists, @stands, other) { glasses.size <= other.size }
  }

  if not @accepts(glasses) { return 0 }
  extra = glasses.size - @theaters_row.size
  if extra <= 0 { 3 } else if extra == 1 { 2 } else { 1 }
}

// The most stars that any trio but the theater's own can earn. That's 0 if no other fits.
pub fn Show.best_other_stars(self) -> Stars {
  claim every glasses: List<Glass> { @is_theaters_trio(glasses) or @stars(glasses) <= result }
  claim any glasses: List<Glass> { not @is_theaters_trio(glasses) and @stars(glasses) == result }

  @stars(@runner_up)
}

// The fewest stands of any row that would earn more than these stars. Returns none if no row would.
pub fn Show.fewest_to_beat(self, stars: Stars, is_revealed: Bool) -> Size? {
  claim every glasses: List<Glass> {
    if @earnings(glasses, is_revealed) > stars { result is some(fewest) and fewest <= glasses.size }
  }

  claim if result is some(fewest) {
    any glasses: List<Glass> {
      @earnings(glasses, is_revealed) > stars and glasses.size == fewest
    }
  }

  best = if is_revealed { @runner_up } else { @theaters_row }
  if @stars(best) > stars { best.size } else { none }
}

spec fn Show.earnings(self, glasses: [Glass], is_revealed: Bool) -> Int {
  if is_revealed and @is_theaters_trio(glasses) { 0 } else { @stars(glasses) }
}
