// The button that counts a show's finds, and the list that it opens.
import icons { Icon }
import widgets/dialog
import widgets/list_keys
import ./dialogs
import ./game
import ./picture/colors { color_of }
import ./rating { Rating }
import ./rules/finds { Find }
import ./rules/light { Lamp }
import ./rules/spelling { spell }

live count = "{game.repertoire.count()} of {game.show.fitting_trios.size}"

pub view RepertoireButton() {
  <button
    class="count"
    aria-label="Repertoire, {@count} found"
    aria-haspopup="dialog"
    data-tip="Your repertoire"
    on.click={dialogs.open_repertoire()}
  >
    <Icon name={icons.book_open}/>
    {@count}
  </button>
}

pub view RepertoireList() {
  live finds = game.repertoire.listing()

  fn move_focus(event: KeyEvent, from: Size) {
    move = list_keys.move_for(event.key, :column) else return
    to = list_keys.item_after(move, from, @finds.size, :stop, _ => true) else return
    event.prevent_default()
    Window.focus_match("dialog .find", to)
  }

  <dialog.Dialog class="repertoire" aria-label="Repertoire" on.close={dialogs.close_repertoire()}>
    <header>
      <h2>"Repertoire"</h2>
      <p>{@count}</p>
      <button class="ghost icon" aria-label="Close" on.click={dialogs.close_repertoire()}>
        <Icon name={icons.x}/>
      </button>
    </header>
    if @finds.is_empty() {
      <p class="none">"Nothing yet. Each trio with which you earn stars is kept here."</p>
    } else {
      <ol>
        for at, find in @finds key find.words() {
          <li on.keydown={move_focus(event, at)}><Line find={find} is_first={at == 0}/></li>
        }
      </ol>
    }
  </dialog.Dialog>
}

view Line(find: Find, is_first: Bool) {
  (words, stars) = (find.words(), game.show.stars(find.glasses))
  trio = "{spell(words.red)}, {spell(words.green)} and {spell(words.blue)}"
  letters = find.glasses.map(glass => spell([glass.letter])).join(" ")

  <button
    class="plain find"
    aria-label="{trio}, {stars} of 3 stars, on {find.glasses.size} stands: {letters}"
    autofocus={is_first}
    on.click={choose(find)}
  >
    <span class="words">
      for lamp in Lamp.all {
        <span class="lamp-{lamp.name}">{spell(words.at(lamp))}</span>
      }
    </span>
    <span class="glass">
      for glass in find.glasses {
        color = color_of(glass.tint)
        <span style.color="rgb({color.red} {color.green} {color.blue})">{Char(glass.letter)}</span>
      }
    </span>
    <Rating stars={stars}/>
  </button>
}

fn choose(find: Find) {
  dialogs.close_repertoire()
  game.make(:restage(find))
}
