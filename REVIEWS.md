# Reviews

## 2027-01-09, at 0394fb8

**No bug was found.** The built page was played in a live Chromium, with clicks and keys.

### What was tried

- 54 whole games at 360x640 and 844x390, from random own words and from walks, with typed ribs,
  hints, repeated coughs and reloads. Every score and ending matched a separate model of the rules,
  and the bench stayed in view.
- Own words that were empty, padded, in capitals, full-width, markup, or 100,000 letters long.
  Capitals, digits and composed text in a rib.
- Double clicks on Start, a date, Breathe out and Take that breath back. Enter held down.
- Two tabs, a frozen tab, one brought back by Back, and one running the page from before own words.
- Saves that were cut short, or had a wrong own word, edition or move, or 2,000 coughs. Storage that
  was full or blocked.
- Twelve links, good and bad, and time zones from UTC−12 to UTC+14, as well as an unknown one.
- A chest whose every answer is a dead end, which README.md says nothing rules out. The model found
  none among all listed words of three to five letters and all their shapes. It took no account of
  ribs and words that a game has already used.

### For the owner to decide

README.md names each of these gaps. They're in order of how likely a player is to meet them.

1. **180 listed words can't start a game,** though the ticket says that any will do. FOX and SIX
   get "her baskets can't fill its first chest". This is README.md's open question. By the model,
   typed rarer ribs could fill that chest for 50 of them, such as QUEEN and QUIZ, but not for FOX
   or SIX.
2. **A phone's keyboard may hide why a word was turned down.** In a 360x340 window, standing in for
   a small phone with its keyboard up, type `blorp` and press Enter. The field turns red, but the
   reason is below the dialog's edge until it's scrolled. No real phone was tried.
3. **A real word can cost a cough,** which in a walk is five points for good. Start at HEART, and
   breathe HAG EVER ALOHA REAM TAP: "GRAMP isn't a word that she knows." The words found to be
   missing were uncommon, or names: JUNE can't start a game.
4. **A tab with the page from before own words can lose work.** Start at CAT, breathe COD ALSO TUG,
   type DISH, and press Hint in the old tab.
   - If the old page was opened first, the game survives, but DISH is gone from the bench.
   - If it was opened afterward, as after a rollback, the game is lost. The new page then shows a
     usual first word with no breaths, and "Part of this game couldn't be restored."

### Smaller things

- When storage is full, each hint in a walk adds another "couldn't save the walk" toast. At
  1280x800, a few quick hints cover Breathe out until the toasts go.
- A refused link's notice, such as "The walk for 2027-03-01 is still to come", stays over a new free
  game until it's dismissed.

## 2027-01-09, a second review, at d036f5c

**No bug was found, but a gap that README.md names is real: a walk can get stuck for good.** The
built page was played in a live Chromium, looking where the review above didn't.

### What was tried

- 171 whole games that steered toward rare letters, with 287 dead ends taken back, and hints from
  199 of those benches. A separate model agreed with every chest, score and ending, and with every
  bench that the hints finished. Ten of those stopped early at a rarer word, as the rules allow.
- A search for a chest whose every answer is a dead end, this time counting the ribs already used.
- Thai, Persian, Arabic and five other locales. Clocks from 1970 to 9999, with a leap day.
- Dark mode, forced colors, reduced motion, and 17 window sizes from 280x653 to 3840x2160.
- Double clicks and taps on the buttons that open or close a dialog, end a game or switch games.
- The keyboard alone, editing in the middle of a rib, and picking a rib while composing text.
- Quitting the browser, killing it, and clearing the site's data under an open page.
- The pages from before the score and before editions, opened before and after the new one.
- Links with a fragment, other parameters, bad escapes, two days, a doubled slash or index.html.
- A mammoth's last chest on a processor slowed six times, where a hint took about a second.

### For the owner to decide

These are worst first. README.md names the first, third and fourth.

1. **A walk can reach a chest with no way on.** Open `?day=2027-01-09`, and breathe:

   | Ribs | Word |
   |-|-|
   | TAO ROUX UMBEL NORI KIP | OXLIP |
   | OKRA XYLEM LANAI IBIS PAS | AMISS |
   | AQUA MYSELF ITSELF SARI SIX | AFFIX |
   | APEX FACADE FALCON IGLOO XENON | XENON |
   | XYLENE ELEVEN NOTEPAD OBESE NAKED | ENDED |
   | EARWAX NATIVE DAUGHTER EMBRYO DETOX | XEROX |

   The only listed word that XEROX's chest can now spell is LATEX, which is a dead end. After that's
   taken back, the page says "Change a rib, so that she breathes out something other than LATEX",
   which can't be done, and Hint says "That's all of them. Let her breathe out." XEROX can't be
   taken back and a walk can't be restarted, so it stays under way, and never counts for the streak
   or the best. It took a search to find this, and none of the 171 games met such a chest.
2. **A browser that's killed can lose the latest moves, with no notice.** In that date's walk, make
   three breaths six seconds apart, take a hint, and kill Chromium. In both of two tries it came
   back at the first breath. Quitting lost nothing. `stet doc storage -v` gives this as a limit of
   the browser's storage, but README.md says only that every game is saved.
3. **A rollback costs the free game its score.** Take a hint, open the page from before the score,
   and save a move. The new page then shows no score, and no notice. The page from before editions
   drops the edition too. An old tab that was opened *first* did no such harm: it said that its
   changes couldn't be saved, and left the saved game alone.
4. **Some everyday longer words aren't in the list,** such as BILLION, HUNDREDS, SKILLED, STRIPED,
   SURVIVAL and PEOPLES. As ribs they're refused at no cost. This was read from the list's files.

### Smaller things

- New game opens with the focus on Calf. So pressing Enter twice on New game, 150 ms apart, replaces
  the free game before its warning can be read.
- At 667x375, a small phone on its side, the Sound button covers part of the title.
- At 320x568, "Out of breath" is too wide, and the tally and Wake another are cut off at the right.
