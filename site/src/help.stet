import widgets/dialog
import widgets/shortcuts
import ./commands
import ./dialogs

pub view Help() {
  <dialog.Dialog aria-label="How to play" on.close={dialogs.close_help()}>
    <div class="stack">
      <h2 tabindex="-1" autofocus>"How to play"</h2>
      <p>
        "Make each lamp cast a word from its list. A shadow has just the letters that block its "
        "lamp, in the order that they stand. Any listed words that fit will do."
      </p>
      <ul>
        <li>
          <b>"Pick"</b>
          " a word, and press its tiles. A gold tile shares a glass, and a dashed one takes a stand."
        </li>
        <li>
          <b>"Tint"</b>
          " a glass with the beads below it, one for each lamp that it blocks. It shows the color that "
          "gets through, so one that blocks red looks cyan. One that blocks all three is silver."
        </li>
        <li>
          <b>"Drag"</b>
          " a glass along the row, or use Space and the arrows. Another order may let the third word share more."
        </li>
        <li>
          <b>"Type"</b>
          " a letter to press its tile. If it has none, it joins the end of the row, for you to tint."
        </li>
      </ul>
      <p>
        "The shortest possible row earns three stars. Each hint picks one of the theater’s own "
        "words, and once all three are picked, Hint asks whether to reveal its row. A reveal counts "
        "for good: the theater’s trio never again earns stars in that show. You keep the stars that "
        "you had, and other trios earn as before."
      </p>
      <p>
        "Each trio that earns stars joins the show’s "
        <b>"repertoire"</b>
        ", with your shortest row for it. The button with the count lists them, and choosing one "
        "stages it again. After your first find, each word shows how many trios you can still find "
        "with it, and is dimmed if there are none. Find every trio that fits for a "
        <b>"full house"</b>
        ". If you reveal the theater’s trio before you’ve found it, it can never be found."
      </p>
      <div class="wide-only"><shortcuts.Sheet commands={commands.all}/></div>
      <button class="primary" on.click={dialogs.close_help()}>"On with the show"</button>
    </div>
  </dialog.Dialog>
}
