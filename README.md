# Three Shadows, Three Words

This is a word puzzle for one player, set in a shadow theater. A row of colored glass letters stands before a red, a green and a blue lamp, and you arrange it so that each lamp casts a word of its own on the wall. There are too few stands for three separate words, so you have to find words that can share their letters.

    the row       G C R A P K N E
    red lamp        C R A     N E     a bird
    green lamp        R A   K   E     a tool
    blue lamp     G   R A P     E     a fruit

Each puzzle is a **show**, and three words that answer it are a **trio**. There's a season of twelve shows that get harder, a show for each night, and surprises drawn from twenty subjects.

## Start it, and win Opening Night

You need Stet and Node 22.15 or later. Run this in the project's folder, and open the address that it prints.

    stet run --watch

These presses build the row above, in a browser that hasn't played before.

1. Press **Raise the curtain**. Opening Night asks for a bird, a tool and a fruit, with nine stands. Each lamp has a card with a list of words.
2. Press **CRANE** on the red card. The row is now CRANE.
3. Press **RAKE** on the green card. Its letters appear below the list as tiles. R, A and E are gold, since the row has glass that they can share, and K is dashed.
4. Press the tiles **R**, **A**, **K** and **E**. The row is now CRAKNE.
5. Press **GRAPE** on the blue card, and then its tiles **G**, **R**, **A**, **P** and **E**. The row is now GCRAPKNE.

You've won three stars. The verdict below the stage says "Bravo! 14 letters from 8 stands, and no row is shorter." Press **Next show** to go on, or **?** for help.

## The rules

Each rule is given once, under the way that it's checked. A **proved** rule holds for every input, within [the limits of the proofs](#where-the-proofs-stop). A rule that's **only tested** has been tried on examples, or compared with a simple model.

### Building a row

These are proved.

- A shadow has exactly the letters that block its lamp, in the row's order.
- The row has the show's number of stands when it's opened, even from a save, and after each move. It never has more glass than stands. Adding, moving or removing a glass leaves the others as they were, and in their order.
- The beads below a glass tint it. Each adds that one letter to its lamp's shadow or takes it out, and is refused only if the glass would then block no lamp.
- Picking a new word empties its lamp's shadow, unless that already spells it. If no glass is left, the word is laid out whole, or refused if it's longer than the stands. Putting a word back empties its shadow.
- Each pressed or gold tile has a glass with its letter, and those glasses are in the word's order. As many tiles as possible show as pressed, and then as many as possible are gold.
- A gold tile tints its glass, and a dashed one adds a glass at its place in the word. Starting from an empty shadow, each press adds one pressed tile, and the word is spelled once all are pressed.
- A typed letter presses the first gold or dashed tile with that letter, or else joins the end of the row.
- Pressing a bead or a tile, picking a word or putting one back never changes the other two shadows.
- A tile or a typed letter is refused only if it needs a stand and none is free. Moving or removing a glass, putting a word back, clearing and revealing are never refused. A refused move leaves the row, the picks and the steps to undo as they were.

These are only tested.

- A move that isn't refused takes effect. The tile that lights is the one that you pressed, even if its letter comes twice.
- You move a glass by dragging it, or with Space and the arrows. Its × removes it, and Backspace removes the last.
- If a key removes the glass that has the focus, the focus goes to the × that takes its place, or else to the last ×, or else to Undo.
- Undo and Redo step through your rows and picks. That they keep the number of stands is checked on every call.
- The canvas shows the stands, the glass and the shadows. A glass has the color that it lets through, so one that blocks red looks cyan. One that blocks all three lamps is silver.
- The Lamps slider brings the lamps together for one jumbled shadow, and parts them for the three words.

### Winning stars

These are proved.

- Each lamp's list is that of its own subject, so the bird has to be in the shadow that asks for it. A row is accepted if, and only if, it fits the stands and each shadow is on its lamp's list.
- The game merges any three words into the shortest row that can cast them, and works out exactly which trios on the lists fit. Its own answer is **the theater's row**. That's always accepted, and no accepted row is shorter.
- A show has as many stands as the theater's row needs, and up to two spare.
- A shortest row earns three stars, and each further stand costs one.
- The end of a show plays a fanfare for one star or more, and never for none.

These are only tested.

- A list has twelve words and is shown whole, so a show has 1,728 trios to try. No word is on two lists, so a trio's three words always differ.
- An accepted row gets a curtain call, at which each shadow closes the gaps between its letters. Confetti falls only if the row earns stars.
- The lobby's 36 stars are the season's alone.

### Hints and reveals

If you're stuck, Hint picks words for you, and then offers a **reveal**, which lays out the theater's row in place of yours.

These are proved.

- A hint is one of the theater's own words that isn't picked yet.
- A reveal happens only after you've said yes to a question, even in a show that's been revealed before. The row that it lays out is accepted.
- After a reveal, the theater's trio is still accepted, but earns nothing in any order of glass. Other trios earn what they did, so some shows can then never earn three stars.
- No move, Undo, Redo or save forgets a reveal. Once it's saved, saving the theater's trio changes neither stars nor finds, even from a tab that hasn't heard of it.
- The game works out exactly the most stars that another trio can earn, and the fewest stands that would earn more than your row.

These are only tested.

- Hints cost nothing. Once all three words are picked, Hint asks the question, to which "Reveal" is the yes. Declining changes nothing, and no key changes the row meanwhile.
- The question says how many stars another trio could still earn. It also warns if this reveal is what rules out a full house.
- A verdict of one or two stars gives the fewest stands that would earn more, or says that nothing can. A verdict of none suggests another trio only if one fits.

### The repertoire

Each show has a **repertoire** to fill. You **find** a trio by casting it with a row that earns stars, and it's the same trio in any order of glass.

These are proved.

- The repertoire keeps your shortest saved row for each trio that you've found, and the earlier on a tie. A saved row that the show wouldn't accept never counts, and hides no other.
- Saving a row that earns stars counts it for its own trio, and changes no other's find. Saving one that earns nothing changes no find. No save takes a trio out of a repertoire, or makes its row longer.
- A row is new if its trio has no find, and shorter than before if it has fewer stands than that find. A **full house** has a find for every trio that fits. The lobby works out the same count and full house as the show does.
- The list has every find and no other, with the fewest stands first, and then by the red, green and blue words in alphabetical order. Staging a find is never refused, and gives its letters and tints in order, with its words picked.
- The trios that are left to find are exactly those that fit and aren't found, less the theater's after a reveal. They're hidden only until your first find.

These are only tested.

- Any row on the stage that earns stars is a find, even one that you pass on the way to another.
- The verdict says whether the trio is new, shorter than before or already found, and gives the count. A row that comes from a reload, the list or another tab is already found.
- If you found the theater's trio before its reveal, it's already found, and the list keeps its row and stars. Otherwise it can never be found, though the total stays the same.
- The button with the count opens the list, and choosing a trio stages it, as one step to undo. The arrows, Home and End move through the list, and no key changes the row while it's open.
- Each word on the cards says how many trios with that word are left to find. One with none is dimmed, but can be picked.

### Other shows

The lobby gives each show's finds, and marks a full house. Shows outside the season are under "Other shows", each with a Remove button. Removing a show tidies that list, but isn't a fresh start, and frees little storage.

These are proved.

- Shows are saved in the order of their latest moves.
- Removing a show takes it off the list until a move is saved in it. No other show changes, and nor does their order.
- A removed show's row and picks are cleared. It keeps its stars, finds and any reveal, and gains only what the cleared row had earned.

These are only tested.

- The list has every other show in which you've made a move and that you haven't since removed, ten to a page, with the latest move first. Opening a show isn't a move, and the page saves one only when you make it.
- Shows with the same subjects are told apart by the order of those, and by their spare stands.
- Remove asks nothing, and acts on the show that it names, even in a lobby that has missed a save. The season's shows have no such button.
- After a removal you stay on your page, or go to the one before if yours is now empty. The focus goes to the Remove button that takes this one's place, or else to the last on the page, or else to "Surprise me".
- A tab that has the show open takes its removal as a clearing. Undo there brings the row back, and that's a move.

### Saving, and several tabs

These are proved.

- Saving a move keeps its row and picks, any reveal and the show's best stars. No show's stars ever go down, and no other show changes.
- Only five things write to storage: saving a move, trying a failed save again, counting an earlier version's row, removing a show and the Mute button.
- Counting an earlier version's row credits it like any other, and leaves the order of the shows as it was.
- When what a tab couldn't save is joined to what's saved, each show has the better stars of the two, a reveal if either has one, and exactly the finds of both. So a find from while storage was full keeps its stars, even if another tab has since revealed its trio.
- In that join, the tab's row and any removal are kept, unless another tab has meanwhile saved a different row in that show, or revealed or removed it.

These are only tested.

- Each move is saved in the browser, and builds on the newest save. Rows, stars, finds, reveals and removals outlast a reload, and reach every tab.
- Only a show's latest row and its finds are saved, and Undo isn't. So any other row that's been cleared is gone after a reload or a visit to the lobby.
- The row in play is the one that's saved, so two tabs on the same show play one row, and each can undo the other's moves. A tab that has missed a save catches up at its next press, and that press makes no move.
- When storage is full, a notice says that your changes couldn't be saved. You can play on, and the tab keeps them while it follows the other tabs. If another tab's change replaces your row, Undo brings yours back while the show is open.
- Once there's room, your next move in that tab saves all those changes, whichever shows they're in. So does a press that only catches up, is refused or changes nothing, and so does removing a show.
- Damage to a saved row, its stars, its mark of a reveal or a removal, or one of its finds costs only that part. If nothing can be read, a notice on either screen says that the season starts afresh, and stays until it's dismissed.
- Saves from earlier versions keep their stars and reveals, and their other shows come last. A row in one that still earns stars is found once its show is opened or removed.

### Screens and presses

This is proved.

- A stage under 32 pixels high isn't drawn. On any that is, the letters, the gaps between stands and the bands of light have a size above zero.

These are only tested.

- No size of window causes an error, and the stage is drawn again once there's room.
- In windows from 320 pixels wide, with the browser's font at up to 24 pixels, no screen scrolls sideways, the advice fits, every control is in reach, and the slider is at least 44 pixels wide. On a phone held sideways, the stage and the advice stay in sight of each card's tiles.
- In a high-contrast theme, light or dark, an unearned star is hollow, a pressed tile or a picked word is filled, every mark shows, and each word and icon can be read.
- A double click, a double tap or a held Enter removes only one show, and on Hint it only asks, even if Reveal comes up under the pointer.
- A second tap within half a second presses nothing that has taken the first control's place, and doesn't move the focus or the lamps, however late the page hears of it. Quick taps on one control, or on its neighbors, all count.

## Where the proofs stop

- Nearly all the proofs are about the functions in site/src/rules. They say nothing of a call that panics or never ends.
- They say what each move does. What the page draws, and that a press leads to the right move and to only one, are only tested.
- They cover what the page asks the browser to keep. That it's kept and read back, that the page joins the right two saves, and the order of the shows after a join, are only tested.
- They take five things as given, and those are only tested: which lamps a tint blocks (`Tint.blocks`), how a subject is split into words (`Subject.answers`), the key by which finds are listed (`rank`), what counts as another tab's change to a show (`Progress.has_changed`), and that no two shows are saved under one code (`code_of`).

The tests have limits too. Stet's pages are experimental, and this one has been tried only in Chromium, with emulated touch and contrast themes, and in the fonts that the tests have. The canvas is read only after things have stopped moving, and nothing checks how the chimes sound. The list is tried with 985 finds, the most that any show has room for, and the lobby with 5,000 shows, but their speed was only measured by hand.

## Known limits

Stars, finds, reveals and removals can be lost in these ways.

- The browser's storage is erased, or what's saved is too damaged to read.
- Storage is full, and the tab is closed or reloaded before you've made a move in it with room.
- The browser is killed within a minute of a save.
- Two tabs save within about a tenth of a second.
- An earlier version of the page saves. It drops every removal, so those shows are listed again, with clear stages. Older versions also drop every show's finds, and the oldest their reveals too.

There are four smaller faults.

- If the browser's graphics process restarts, the stage is black until a move repaints it.
- If Ctrl+Z undoes the first move while its glass has the focus, nothing has the focus afterward, since Undo is disabled by then.
- After the device has slept past midnight, "Tonight's show" can lead to yesterday's for up to ten minutes.
- After a failed save of Mute, a tab doesn't follow another tab's Mute.

## The code

    stet prove          # proves the claims
    stet test --scripts # runs the tests, which need Chromium

| In site/src | What it has |
|-|-|
| rules/ | The row, the merge, the shows, the moves, the repertoire, the record and the advice, with no vars or views. Its proofs/ has the lemmas |
| picture/ | The painting of the canvas. wall.stet adds up the light of three lamps, so the shadows' colors come out by themselves |
| game.stet, progress.stet | The open show and what a press does to it, and what's saved |
| commands.stet, focus.stet, double_presses.stet | The keys, the focus after a key removes its glass, and the guards against a double press |
| lamps.stet, dialogs.stet, links.stet, tonight.stet | The rest of the page's state |
| app.stet and the other views | The screens, each with its styles beside it. layouts.json lists their layouts |
| player.tests, saves.tests, audience.tests | The page tests' helpers, which play a show, make a save and read the canvas |

The scripts in test/ drive the built page in Chromium, for what a page test can't set, and one checks layouts.json against the styles.

The page uses Stet's look, icons, dialog, toasts, tooltips, shortcuts, list_keys, the pagination of extra/data_table, extra/undo and extra/sortable, whose handles lie over the painted glass. It leaves out widgets/tabs, which might have held the cards on a phone, since the puzzle is to compare the lists side by side. It also leaves out the table of extra/data_table, since the repertoire and "Other shows" are in a fixed order, with no columns to sort or filter.
