# Reviews

## 2027-01-08, at 3bd2c46

I drove the built page in headless Chromium, with mouse, keys and emulated touch. No real phone or screen reader was tried.

### Bugs, worst first

**1. On a slow phone, a double tap on Remove removes two shows.**

- *Input.* Emulate a touch screen of 390 × 844. Type A in `?show=dog-gem-city-1`, `fish-metal-dance-1`, `dog-gem-city-2` and `instrument-vegetable-weather-2`, and go to the lobby. Slow the CPU four or six times, as DevTools does for a phone. Tap the first Remove button twice, 200 ms apart, without waiting for the page to answer the first tap.
- *Right answer.* Three shows are left. README.md says that a double tap removes only one, and the ticket that removing "works by keyboard and on a phone" and "changes no other show".
- *What it did.* Two were left, in five tries of five at each speed. `dog-gem-city-2` went too, with its row, and Undo can't bring that back. At full speed three were left every time. A mouse's double click removed only one, even when slowed ten times.

**2. A tab whose save has failed once can stop saving, though there's room again, and its stars are lost with no new warning.**

- *Input.* Type A to H in `?show=dog-gem-city-1` and in `?show=fish-metal-dance-1`. Open Opening Night in one tab and the lobby in a second, and fill the site's storage with other keys. Type A in the first tab, and dismiss "Your changes couldn't be saved". Make room by removing both shows in the second tab. In the first, clear the stage and cast CRANE, RAKE and GRAPE as CGRANKPE. Go to the lobby, and reload.
- *Right answer.* The three stars and the find are kept, or else the player is told that they weren't saved. README.md allows a loss while storage is full, but this row fits: cast again after the reload, it's saved. The first tab should also drop the two shows, since a removal reaches every tab.
- *What it did.* It said "A new trio: 1 of 135" and then "3 of 36 stars", with no notice, and still listed both removed shows. After the reload it had 0 of 36 stars. Any save by the second tab has this effect. With none, the first tab starts saving again.
- *In a page test.* With tab `a` in Opening Night and `b` in another show: `a.press("a"); a.set_storage_full(true); a.press("b"); a.click("Dismiss"); a.set_storage_full(false); b.press("x"); a.press("c"); a.reload()`. The row is A, and should be ABC.

### Known gaps, for the owner to decide

README.md names each of these, and I tried them.

- **A killed browser.** Three stars that were earned a second before the kill were gone, with no notice.
- **A save that's cut short.** Losing its last character costs every show's stars and finds. A notice says so, and the text is kept under `progress.unread`, but the page can't bring it back.
- **An earlier version.** Loading e20d700 over today's saves and making one move listed a removed show again. Loading 7287014 also erased a find in another show. Neither warned. A tab of either that was already open when today's page loaded did no harm, but said that it couldn't save.
- **Two tabs at once.** Of two removals in different tabs, one was lost when they came up to 0.1 s apart, and neither at 0.2 s. README.md said "a few milliseconds". One person is unlikely to be that quick.

### What held

- About 3,800 random moves, hints, reveals and Undos, with removals and reloads among them, in five shows and three tabs. Shadows, stars, finds, the cards' counts and "Other shows" all agreed with a separate model.
- Double clicks and taps at full speed, at the ends of the list's pages and at three sizes. A held Enter or Space. Removing a show while another tab drags its glass or asks about a reveal. Back, after a removal or during that question. Keys while a dialog is open.
- Odd links, and damage to each part of a saved show.
- 5,000 saved shows, one of them with 985 finds, where no step took a second. The longest row, of 13 stands, at 320 pixels wide.
