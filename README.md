# Three Shadows, Three Words

A word puzzle in a shadow theater. One row of colored glass letters stands before a red, a green and a blue lamp, and each lamp has to cast a word of its own. There are too few stands, so the words have to share.

    the row       C G R A N K P E
    red lamp      C   R A N     E     a bird
    green lamp        R A   K   E     a tool
    blue lamp       G R A     P E     a fruit

There's a season of twelve shows that get harder, a show for each night, and surprises drawn from twenty subjects. Your rows and stars are kept in the browser.

It's written in Stet, whose pages are experimental, and has been tried only in Chromium.

    stet run --watch    # serves the page, and prints its address
    stet test           # needs Node 22.15 or later, and Chromium
    stet prove

## How to play

- **Pick** a word on each lamp's card, and press its tiles. A gold tile shares a glass that's in the row, and a dashed one takes a stand. Typing a letter presses its tile, or else adds it to the end of the row.
- **Tint** a glass with the beads below it, one for each lamp that it blocks. A glass has the color that it lets through, so one that blocks red looks cyan.
- **Drag** a glass along the row, or use Space and the arrows. Another order may let the third word share more.
- **Slide the lamps** together to see one jumbled shadow, and apart to see the three words.

The shortest possible row earns three stars, and each further stand costs one. A hint picks one of the theater's own words, and costs nothing. Once all three are picked you can reveal its row, and that trio then earns no stars until you undo that or clear the stage.

## The rules, and how they're kept

These are proved, for every row and every show.

- A shadow has exactly the letters that block its lamp, in the row's order.
- Every show has enough stands for a trio that the game has merged itself, and the row that it reveals is accepted.
- A row is accepted if, and only if, it fits the stands and each shadow is on its lamp's list. It needn't be the game's own trio.
- A row never has more glass than stands. Adding a glass is refused only when every stand is taken.
- A bead changes whether a glass blocks its lamp, and is refused only if the glass would then block none.
- Pressing a bead or a tile, picking a word or putting one back never changes the other two shadows.

The proofs are about the functions in site/src/rules, and say nothing of a call that panics. The rest is only tested.

- The game's own row is the shortest possible, which the stars and the count of trios that fit rely on. Merging is compared with brute force on short words, and the season's figures with ones that were worked out separately.
- The three words always differ, since no word is on two lists. Every list is checked.
- Pressing a word's tiles, in any order, spells that word if there are stands enough.
- The canvas shows what the rules say. Page tests read its pixels for the stands, for where the shadows fall and for their colors. The letters' shapes were checked by eye.
- The controls, advice, hints, undo, saving and links work, and the page fits a phone. Nothing checks how the chimes sound.

## Choices that the brief left open

- Each subject belongs to one lamp, so the bird has to be in the shadow that asks for it.
- A list has twelve words, and is shown whole. The game tries all 1,728 trios, and gives a show the fewest stands that any needs, plus up to two.
- At the curtain call, each shadow closes the gaps between its letters. That's stagecraft, and not optics.
- If two tabs play the same show, the latest row and the best stars are kept.

## The code

| In site/src | What it has |
|-|-|
| rules/ | The row, the merge, the lists, the shows and the advice, with no vars or views |
| picture/ | The canvas. wall.stet adds up the light of three lamps, so the shadows' colors come out by themselves |
| game.stet, progress.stet | The state of a show, and what's saved |
| app.stet and the rest | The views, each with its styles beside it |

The page uses Stet's look, icons, dialog, toasts, tooltips, shortcuts, extra/undo and extra/sortable, whose handles lie over the painted glass. It leaves out widgets/tabs, which might have held the cards on a phone, since the puzzle is to compare the lists side by side.
