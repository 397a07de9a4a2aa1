// Each lamp has a card, with its list of answers and a tile for each letter of the one that's
// picked.
import icons { Icon }
import ./game
import ./rules/light { Lamp }
import ./rules/matching { Match, line_up }
import ./rules/rows { Glass }
import ./rules/spelling { Word, spell }

pub view Card(lamp: Lamp) {
  live request = game.bill.subjects.at(lamp).request
  live others = glass_of_other_lamps(lamp)

  <section
    class="lamp-{lamp.name}"
    class.done={game.is_listed.at(lamp)}
    aria-label="The {lamp.name} lamp"
  >
    <header>
      <h2>{@request}</h2>
      <p class="caption">
        if game.is_listed.at(lamp) {
          <Icon name={icons.check}/>
          {spell(game.draft.row.shadow(lamp))}
        } else {
          "{lamp.name} lamp"
        }
      </p>
    </header>
    <div class="answers">
      for word in game.show.lists.at(lamp) key spell(word) {
        <Answer lamp={lamp} word={word} others={@others}/>
      }
    </div>
    <div class="tiles" tabindex="-1">
      if game.draft.picks.at(lamp) is some(word) {
        <Tiles lamp={lamp} word={word}/>
      } else {
        <p>"Pick one to get its letters."</p>
      }
    </div>
  </section>
}

// This is what would be left to share if the lamp changed its word.
fn glass_of_other_lamps(lamp: Lamp) -> List<Glass> {
  var row = copy game.draft.row
  row.wash(lamp)
  row.glasses
}

view Answer(lamp: Lamp, word: Word, others: List<Glass>) {
  live left = game.left_to_find.map(trios => trios.count(trio => trio.at(lamp) == word))
  live note = if @left is some(left) {
    ", {left.with_noun("trio", "trios")} left to find"
  } else {
    ""
  }

  <button
    class="plain answer"
    class.spent={@left == 0}
    aria-label="{spell(word)}{@note}"
    aria-pressed={game.draft.picks.at(lamp) == word}
    on.click={game.make(:pick(lamp, word))}
  >
    for position, found in line_up(word, others, lamp) key position {
      <span class.shared={found is not :missing}>{Char(word[position])}</span>
    }
    if @left is some(left) { <small>{left}</small> }
  </button>
}

view Tiles(lamp: Lamp, word: Word) {
  for position, found in game.draft.matches(lamp) key position {
    <button
      class="plain tile"
      class.cast={found is :cast(_)}
      class.missing={found is :missing}
      aria-label="{Char(word[position])}, letter {position + 1} of {spell(word)}, {effect_of(found)}"
      on.click={game.make(:place(lamp, position))}
    >
      {Char(word[position])}
    </button>
  }
  <button
    class="ghost icon put-back"
    aria-label="Put back {spell(word)}"
    on.click={game.make(:put_back(lamp))}
  >
    <Icon name={icons.x}/>
  </button>
}

table effect_of(found: Match) -> Str {
  :cast(_)      => "is in its shadow"
  :shareable(_) => "shares a glass"
  :missing      => "takes a stand"
}
