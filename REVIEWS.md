# Reviews

## 2027-01-08, at 3bd2c46

I drove the built page in headless Chromium, with mouse, keys and emulated touch. No real phone or screen reader was tried.

### Bugs, worst first

**1. On a slow phone, a double tap on Remove removes two shows.**

- *Input.* Emulate a touch screen of 390 × 844. Type A in `?show=dog-gem-city-1`, `fish-metal-dance-1`, `dog-gem-city-2` and `instrument-vegetable-weather-2`, and go to the lobby. Slow the CPU four or six times, as DevTools does for a phone. Tap the first Remove button twice, 200 ms apart, without waiting for the page to answer the first tap.
- *Right answer.* Three shows are left. README.md says that a double tap removes only one, and the ticket that removing "works by keyboard and on a phone" and "changes no other show".
- *What it did.* Two were left, in five tries of five at each speed. `dog-gem-city-2` went too, with its row, and Undo can't bring that back. At full speed three were left every time. A mouse's double click removed only one, even when slowed ten times.

**2. A tab whose save has failed once can stop saving, though there's room again, and its stars are lost with no new warning.**

- *Input.* Type A to H in `?show=dog-gem-city-1` and in `?show=fish-metal-dance-1`. Open Opening Night in one tab and the lobby in a second, and fill the site's storage with other keys. Type A in the first tab, and dismiss "Your changes couldn't be saved". Make room by removing both shows in the second tab. In the first, clear the stage and cast CRANE, RAKE and GRAPE as CGRANKPE. Go to the lobby, and reload.
- *Right answer.* The three stars and the find are kept, or else the player is told that they weren't saved. README.md allows a loss while storage is full, but this row fits: cast again after the reload, it's saved. The first tab should also drop the two shows, since a removal reaches every tab.
- *What it did.* It said "A new trio: 1 of 135" and then "3 of 36 stars", with no notice, and still listed both removed shows. After the reload it had 0 of 36 stars. Any save by the second tab has this effect. With none, the first tab starts saving again.
- *In a page test.* With tab `a` in Opening Night and `b` in another show: `a.press("a"); a.set_storage_full(true); a.press("b"); a.click("Dismiss"); a.set_storage_full(false); b.press("x"); a.press("c"); a.reload()`. The row is A, and should be ABC.

### Known gaps, for the owner to decide

README.md names each of these, and I tried them.

- **A killed browser.** Three stars that were earned a second before the kill were gone, with no notice.
- **A save that's cut short.** Losing its last character costs every show's stars and finds. A notice says so, and the text is kept under `progress.unread`, but the page can't bring it back.
- **An earlier version.** Loading e20d700 over today's saves and making one move listed a removed show again. Loading 7287014 also erased a find in another show. Neither warned. A tab of either that was already open when today's page loaded did no harm, but said that it couldn't save.
- **Two tabs at once.** Of two removals in different tabs, one was lost when they came up to 0.1 s apart, and neither at 0.2 s. README.md said "a few milliseconds". One person is unlikely to be that quick.

### What held

- About 3,800 random moves, hints, reveals and Undos, with removals and reloads among them, in five shows and three tabs. Shadows, stars, finds, the cards' counts and "Other shows" all agreed with a separate model.
- Double clicks and taps at full speed, at the ends of the list's pages and at three sizes. A held Enter or Space. Removing a show while another tab drags its glass or asks about a reveal. Back, after a removal or during that question. Keys while a dialog is open.
- Odd links, and damage to each part of a saved show.
- 5,000 saved shows, one of them with 985 finds, where no step took a second. The longest row, of 13 stands, at 320 pixels wide.

## 2027-01-08, second review, at cd3bada

The review above went mostly into saving, tabs and removing a show. So I tried the canvas, dragging, the advice and the browser's own settings, again on the built page in headless Chromium. No real phone, screen reader or Windows machine was tried. The code hasn't changed, so bugs 1 and 2 are still open, and the numbers go on from there.

### Bugs, worst first

None of these loses anything that's saved, so all come after bugs 1 and 2.

**3. In a high-contrast theme, every rating shows three stars.**

- *Input.* Emulate `forced-colors: active`, which is what Windows' contrast themes turn on. With nothing saved, look at the lobby. Then cast CRANE, RAKE and GRAPE in Opening Night on nine stands, as CGRANKPEE.
- *Right answer.* No show in the lobby has a star, and the row has two, since README.md says that each further stand costs one.
- *What it did.* All twelve shows had three solid stars, under "0 of 36 stars", and so did the row. Earned and unearned stars look exactly alike. The names for a screen reader were right.
- *Also.* Pick CRANE and RAKE on a clear stage, and press RAKE's R. That pressed tile looks just like the gold A and E. In a light theme, each glass's × is black on black, and a picked word is pale gray on gray.

**4. If the window is made very low for a moment, the page panics, and the stage stays broken.**

- *Input.* Open Opening Night at 1280 × 800, and type ABC. Shrink the window until the page is 100 pixels high or less (116 at 640 wide), and bring it back. Type D.
- *Right answer.* The wall shows ABCD. Nobody plays in so low a window, but the stage should be there when it's large again.
- *What it did.* It said "Something went wrong." and never painted again. At full size there was no wall, shadow or glass, only a stretched floor, with the × buttons along its top. Moves were still made, unseen. Going to the lobby and back mended it. Resizing the browser's own window did the same as emulating the size.
- *In a page test.* `tab = open_tab("/?show=bird-tool-fruit-1"); tab.press("a"); tab.resize(1280, 90); wait(1s)` panics with an `IndexSizeError`.

**5. After the browser's graphics restart, the stage is black.**

- *Input.* Start Chromium with an accelerated canvas (`--use-angle=swiftshader --enable-unsafe-swiftshader --ignore-gpu-blocklist --enable-gpu-rasterization`). Type ABC in Opening Night, and wait five seconds. Send DevTools' `Browser.crashGpuProcess`, which stands in for a reset of the graphics driver.
- *Right answer.* The glass and its shadows come back, as the rest of the page does. The canvas did get `contextrestored`.
- *What it did.* Six seconds later the stage was still black, with only the beads and × buttons on it, and no notice. Typing another letter brought it back.

**6. Undoing the first move by keyboard loses the focus.**

- *Input.* With nothing saved, type A in Opening Night. Tab to its ×, and press Ctrl+Z.
- *Right answer.* Some control has the focus. README.md says that when a key removes the focused glass and no × is left, the focus goes to Undo.
- *What it did.* Undo was disabled, and nothing had the focus. Typing still worked, and Tab went on to CRANE. With Backspace in place of Ctrl+Z, Undo got the focus.

### For the owner to decide

- **Large text on a narrow screen.** With the browser's font at 24 pixels and a window 390 wide, the Lamps slider has no width, so the lamps can't be slid. At 375 the page also scrolls sideways. Both happen at 320 wide with a font of 20. README.md promises a fit only "in the fonts that the tests have".
- **Tonight's show after a sleep.** I moved an open lobby's clock on by a day, as when a laptop wakes. "Tonight's show" still led to yesterday's. By the code, that can last up to ten minutes.

### What held

- The whole season, played to 36 stars and a full house in the last show. Each show's count of trios agreed with a separate merger. By that merger, no show at all has fewer stands than its longest word.
- 2,400 random moves in four shows. Each tile lit only itself, and the shadows and numbers of stands that the advice quoted were right.
- Drags by mouse, finger and keys, also past the row's end, and with a letter, Backspace, Escape or the help in the middle.
- Double clicks and taps on words, tiles, a glass's ×, the repertoire's lines, the dialogs' buttons and the links between screens. Double taps on Hint and × with the CPU slowed six times.
- Every control of a show could be reached at 21 window sizes, from 320 × 568 to 2560 × 1300, in the default font. The focus stayed in sight under Tab, and through a list of 135 finds.
- Blocked storage, which gives a notice. Coming back from another site after a second tab had played. Muting, printing, and Tonight's show in three time zones and four locales.
