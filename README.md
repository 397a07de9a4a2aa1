# Three Shadows, Three Words

A word puzzle in a shadow theater. One row of colored glass letters stands before a red, a green and a blue lamp, and each lamp has to cast a word of its own. There are too few stands, so the words have to share.

    the row       C G R A N K P E
    red lamp      C   R A N     E     a bird
    green lamp        R A   K   E     a tool
    blue lamp       G R A     P E     a fruit

There's a season of twelve shows that get harder, a show for each night, and surprises drawn from twenty subjects. Your rows, stars and finds are kept in the browser.

It's written in Stet, whose pages are experimental, and has been tried only in Chromium.

    stet run --watch    # serves the page, and prints its address
    stet test --scripts # needs Node 22.15 or later, and Chromium
    stet prove

## How to play

- **Pick** a word on each lamp's card, and press its tiles. A gold tile shares a glass that's in the row, and a dashed one takes a stand. Typing a letter presses its tile, or else adds it to the end of the row.
- **Tint** a glass with the beads below it, one for each lamp that it blocks. A glass has the color that it lets through, so one that blocks red looks cyan. One that blocks all three is silver.
- **Drag** a glass along the row, or use Space and the arrows. Another order may let the third word share more.
- **Remove** a glass by its ×, or the last by Backspace. If a key removes the glass that has the focus, the focus goes to the × that takes its place, or else to the last ×, or else to Undo.
- **Slide the lamps** together to see one jumbled shadow, and apart to see the three words.

The shortest possible row earns three stars, and each further stand costs one. A hint picks one of the theater's own words, and costs nothing. Once all three are picked, Hint asks whether to reveal its row, and says how many stars another trio could still earn.

A reveal counts for good in that show, in every tab. The theater's trio is still accepted there, but earns nothing, in any order of glass. Stars that you already had stay, and other trios earn as before, so some shows can then never earn three. A row that earns nothing gets its curtain call, but no confetti or fanfare, and its verdict suggests another trio only if one fits.

After a reveal, a verdict of one or two stars gives the fewest stands that would still earn more, or says that nothing can.

### The repertoire

Each show has a repertoire to fill. A trio is **found** when a row that casts it earns stars, and it's the same trio in any order of glass. The repertoire keeps your shortest row for each, and the earlier on a tie. The verdict says whether the trio is new, shorter than before or already found, and gives the count. Finding every trio that fits is a **full house**.

- **Reveals.** A row that earns nothing never changes the repertoire. If you found the theater's trio before revealing it, it keeps its row and stars. Otherwise it can never be found, the total stays the same, and the question warns that this rules out a full house.
- **The list.** The button with the count opens it. Fewest stands come first, and then the red, green and blue words in alphabetical order. Choosing a trio stages its row with its words picked, as one step to undo. The arrows, Home and End move through the list, and no key changes the row while it's open.
- **The hunt.** After your first find in a show, each word on its cards says how many trios with that word you can still find. One with none left is dimmed, but can be picked.
- **The lobby** gives each show's finds, and marks a full house. "Other shows" lists every show outside the season in which you've made a move, unless you've removed it since. There are ten to a page, with the latest move first. Opening a show isn't a move.
- **Saving.** Finds outlast Undo, clearing and a reload, and tabs keep each other's. A damaged find costs only itself, and a saved row that the show wouldn't accept never counts. Saves from before there were repertoires keep their stars and reveals, and their other shows come last. A row in one that still earns stars is found once its show is opened.

### Removing a show

Each line of "Other shows" has a Remove button, which asks nothing. The season's shows have none.

- **What goes.** The show leaves the list in every tab, and its row and picks are cleared, even in a tab that has it open. It stays off the list until your next move in it, which puts it first. No other show changes, and nor does their order.
- **What stays.** Its stars, its finds and any reveal are kept, and are there when you open it again. If an earlier version's row still earns stars, it's counted as a find before it's cleared.
- **The list** closes up. You stay on your page, or go to the one before if yours is now empty. The focus goes to the Remove button that takes this one's place, or else to the last on the page, or to "Surprise me" if no show is left. A double click or a held Enter removes only one.

### When storage is full

A notice says that your changes couldn't be saved, and you can play on. The tab keeps them, and goes on following the other tabs. Once there's room, your next move in it saves them all, whichever shows they're in. So does one that only catches up, is refused or changes nothing, and so does removing a show.

- **Stars, finds and reveals** are added to those that other tabs have saved. If you found the theater's trio before another tab revealed it, it keeps its row and stars.
- **Rows.** If another tab has meanwhile saved a different row in the same show, or revealed or removed it, that wins. Undo brings yours back, if the show is open.

## The rules, and how they're kept

### Proved

**The row**

- A shadow has exactly the letters that block its lamp, in the row's order.
- A row never has more glass than stands. Adding a glass is refused only when every stand is taken.
- Adding, moving or removing a glass leaves the others as they were, and in their order.
- A bead adds its one letter to its lamp's shadow or takes it out, and is refused only if the glass would then block no lamp.

**The shows**

- Each lamp's list is that of its subject on the bill.
- Every show has enough stands for a trio that the game has merged itself, and the row that it reveals is accepted.
- A row is accepted if, and only if, it fits the stands and each shadow is on its lamp's list. It needn't be the game's own trio.
- The game merges any three words into the shortest row that can cast them. No accepted row is shorter than the show's own, so "no row is shorter" is true of any row with three stars.
- A shortest row earns three stars, and each further stand costs one. After a reveal, the theater's trio earns none in any order of glass, and any other earns what it did.
- The game works out exactly the most stars that another trio can earn, and the fewest stands that would earn more than your row, if any would. That Hint's question and the verdict quote those numbers is only tested.
- A hint is one of the theater's own words that isn't picked yet.
- To count the trios that fit, the game tries the shortest row of every trio on the lists.

**The cards**

- Each pressed or gold tile has a glass with its letter, and those glasses are in the word's order. As many tiles as possible show as pressed, and then as many as possible are gold.
- Picking a new word empties its lamp's shadow, unless that already spells it. If no glass is left, the word is laid out whole, or refused if it's longer than the stands. Putting a word back empties its shadow.
- A gold tile tints its glass. A dashed one adds a glass at its place in the word, and is refused only when every stand is taken. Starting from an empty shadow, each press adds one pressed tile, and the word is spelled once all are pressed. That it's the tile you chose is only tested.
- A typed letter presses the first gold or dashed tile with that letter, or else joins the end of the row.
- Pressing a bead or a tile, picking a word or putting one back never changes the other two shadows.

**The repertoire**

- It has one row for each trio that you've found: the shortest that's saved, and the earlier on a tie. A saved row that the show wouldn't accept never counts, and hides no other.
- Saving a row that earns stars makes it its trio's find, unless that has one as short, and changes no other trio's. Saving one that earns nothing changes no find. So once a reveal is saved, the theater's trio is never added or improved, even from a tab that hasn't heard of it. The same goes for counting a row that an earlier version saved. Only a find that was made before the reveal, while storage was full, can be saved after it.
- No save drops or changes a saved find, so no trio leaves a repertoire, and its row never gets longer.
- A row is new if its trio has no find, and shorter than before if it has fewer stands than that find. A full house has a find for every trio that fits.
- The list has every find and no other, by stands and then by words. Staging an accepted row is never refused, and gives its letters and tints in order, with its three words picked.
- The trios that are left to find are exactly those that fit and aren't found, less the theater's after a reveal. They're hidden only until your first find. Counting them for each word is only tested.
- The lobby works out the same count and full house as the show does.
- Shows are saved in the order of their latest moves, and counting an earlier version's row doesn't change that order. That "Other shows" lists them all, with the latest first, is only tested.

**Removing a show**

- Removing a show takes it off "Other shows", and leaves the rest in their order. No other show changes.
- A removed show isn't listed, and stays removed until a move is saved in it. That the page saves a move only when you make one is only tested.
- Its saved row is left empty, with no word picked. It loses no stars, finds or reveal, and gains only what the row that was cleared had earned.

**The page's state**

- The row in play has the open show's number of stands, even if it was loaded from what's saved. For Undo and Redo this isn't proved, but is checked on every call.
- A refused move leaves the row, the picks and the steps to undo as they were. That any other move takes effect is only tested. Moving or removing a glass, putting a word back, clearing and revealing are never refused, and nor is a tile or a typed letter while a stand is free.
- A reveal happens only after you've said yes to a question. That the yes is "Reveal", and what the question says, are only tested.
- No move, Undo, Redo or save forgets a reveal. Once one is saved, saving the theater's trio leaves that show's stars as they were, even from a tab that hasn't heard of it.
- Saving a move keeps its row and picks, any reveal, and the show's best stars. No show's stars go down, and no other show changes.
- When what a tab couldn't save is joined to what's saved, each show has the better stars of the two, a reveal if either has one, and exactly the finds of both. Its row and any removal are the saved ones if those have changed meanwhile, and otherwise the tab's. That the page joins the right two, and the order of the shows afterward, are only tested.
- Only five things write to storage: saving a move, trying a failed save again, counting an earlier version's row, removing a show and the mute button.

**The stage**

- On any stage that's drawn, the letters, the gaps between stands and the bands of light have a size above zero. A stage under 32 pixels high isn't drawn. That it's drawn again once there's room, and that no size causes an error, are only tested.

### Where the proofs stop

- Nearly all are about the functions in site/src/rules. They say nothing of a call that panics or never ends. Tests stage every subject for every lamp.
- They take as given which lamps a tint blocks (`Tint.blocks`), how a subject's listing is split into words (`Subject.answers`), the key by which finds are listed (`rank`), what counts as another tab's change to a show (`Progress.has_changed`), and that no two shows are saved under one code, such as `dog-gem-city-1` (`code_of`). All five are tested.
- They say what each move does, but not what the page draws, or that a press leads to the right move and to only one. That's only tested.
- Where they speak of saving, they cover what the page asks the browser to keep. That it's kept and read back, and that each save builds on the newest one, are only tested. So stars, finds, reveals and removals can still be lost:
  - if the browser's storage is erased, or what's saved is too damaged to read;
  - if storage is full, and the tab is closed or reloaded before you've made a move in it with room;
  - if the browser is killed within a minute of a save;
  - if two tabs save within about a tenth of a second;
  - if an earlier version of the page saves. It drops every removal, so those shows are listed again, with clear stages. Older versions also drop every show's finds, and the oldest their reveals too.

### Only tested

- The canvas shows what the rules say. Page tests read the letters on the wall from its pixels, against a chart of dots: all 26 letters, and whole words in the lobby, in play, during a drag and at the curtain call. They also read one row of glass, the stands and the colors. One row's shadows are also read on a phone and on a large screen. All that is after things have stopped moving.
- A press lights its own tile and no other in its word, even if a letter comes twice. So pressing each tile once, in any order, spells the word if there are stands enough.
- The three words always differ, since no word is on two lists. Every list is checked.
- No two shows share a code, and so none shares another's stars. Every show is checked.
- The row in play is the one that's saved, whichever tab saved it. That's checked after every event of every page test.
- A double click, a double tap or a held Enter on Hint only asks, even in a window so low that Reveal comes up under the pointer. The second press is dropped if it comes within half a second. Declining changes nothing, and no key changes the row meanwhile.
- A saved reveal reaches every tab, and outlasts a reload. A draft that an earlier version saved as revealed counts as one.
- Once there's room, a move saves all that its tab couldn't, and loses nothing of another tab's. Three tabs are compared with a model, while storage fills and empties at random.
- Damage to a saved row, its stars, its mark of a reveal or a removal, or one of its finds costs only that part.
- Every move is saved with its find, and a show counts its saved row when it's opened. Finds read back as they were written, and reach every tab. A repertoire is compared with a plain list of the rows that earned stars.
- A removal reaches every tab, outlasts a reload, and works on an earlier version's save. "Other shows" is compared with a plain list of the moves and removals. The Remove buttons' names, the page and the focus are right afterward, and a double click, a double tap or a held Enter removes only one.
- A second tap within half a second presses nothing that has taken the first control's place, and doesn't move the focus or the lamps. Quick taps on one control, or on its neighbors, all count. It's the time of each tap that matters, however late the page hears of it. That's tried with the processor slowed ten and twenty times, and with taps that are held back.
- The words of the verdict and of the reveal's warning, the counts on the cards, and what the list and the lobby draw. The list is tried with 985 finds, the most that any show has room for, and the lobby with 5,000 shows. Their speed was only measured by hand.
- Glass that blocks all three lamps is read from the canvas, for all 26 letters. On a phone held sideways, the stage and the advice stay in sight of each card's tiles.
- In a high-contrast theme, light or dark, an unearned star is hollow, and a pressed tile or a picked word is filled. Pictures of each screen show that every mark makes a difference, and that each word and icon can be read. The colors are only Chromium's emulated ones.
- Undo and Redo bring back the right drafts, as compared with a plain list.
- Confetti falls only on a row that earns stars, as read from the canvas.
- With the browser's font at up to 24 pixels, in windows from 320 wide, no screen scrolls sideways, every control is in reach, and the Lamps slider is at least 44 pixels wide. That's tried in fonts of 16 and 24 at the narrowest width of each layout, and in one of 20 on three phones.
- The controls, focus, advice, hints, saving and links work, and the page and the prompter's lines fit windows from 320 pixels wide, in the fonts that the tests have. Nothing checks how the chimes sound.

## Known limits

These are besides the ways of losing a save that are listed above.

- If the browser's graphics process restarts, the stage is black until a move repaints it.
- If Ctrl+Z undoes the first move while its glass has the focus, nothing has the focus afterward, since Undo is disabled by then.
- After the device has slept past midnight, "Tonight's show" can lead to yesterday's for up to ten minutes.
- After a failed save of Mute, a tab doesn't follow another tab's Mute.

## Choices that the brief left open

- Each subject belongs to one lamp, so the bird has to be in the shadow that asks for it.
- A list has twelve words, and is shown whole. The game tries all 1,728 trios, and gives a show the fewest stands that any needs, plus up to two.
- At the curtain call, each shadow closes the gaps between its letters. That's stagecraft, and not optics.
- Hint asks before every reveal, even in a show that's been revealed, since the theater's row replaces yours.
- Only a show's latest row and its finds are saved, and Undo isn't. So any other row that's been cleared can't be brought back after a reload or a visit to the lobby.
- If nothing that's saved can be read, a notice says so, and that the season starts afresh. It comes up on either screen, since a link may lead straight to a show, and stays until it's dismissed.
- Any row on the stage that earns stars is a find, even one that you pass on the way to another.
- A row that comes from a reload, the list or another tab is "already found". So is the theater's trio after a reveal, if you'd found it: on the stage it earns nothing, while the list shows the stars that it had.
- The question warns of the full house only if this reveal is what rules it out, so not a second time.
- The lobby's 36 stars are the season's alone. Other shows with the same subjects are told apart by the order of those, and by their spare stands, which are how many they have beyond the fewest.
- Two tabs on the same show play one row, and each can undo the other's moves. A tab that has missed a save catches up at its next press, and that press does nothing else.
- Removing a show isn't a fresh start: it keeps its stars, finds and reveal, so it frees little of the browser's storage.
- A tab that has a show open takes its removal as it would another tab's clearing. So Undo there brings the row back, and that's a move, which lists the show again.
- Remove acts on the show that it names, even in a lobby that has missed a save.

## The code

| In site/src | What it has |
|-|-|
| rules/ | The row, the merge, the lists, the shows, the moves, the repertoire, what's saved and the advice, with no vars or views |
| rules/proofs/ | The lemmas behind the claims about merging, lining up, pressing tiles, the lobby's tally and removing a show |
| picture/ | The canvas. wall.stet adds up the light of three lamps, so the shadows' colors come out by themselves |
| game.stet, progress.stet | The vars that hold the open show and what's saved |
| taps.stet | What drops the second half of a double tap |
| app.stet and the rest | The views, each with its styles beside it |

The scripts in test/ drive the built page in Chromium, for what a page test can't set.

The page uses Stet's look, icons, dialog, toasts, tooltips, shortcuts, list_keys, the pagination of extra/data_table, extra/undo and extra/sortable, whose handles lie over the painted glass. It leaves out widgets/tabs, which might have held the cards on a phone, since the puzzle is to compare the lists side by side. It also leaves out the table of extra/data_table, since each line of the repertoire is one button, and each of "Other shows" a link and its Remove button, in a fixed order, with no columns to sort or filter.
