# Reviews

## 2027-01-09, at 0394fb8

**No bug was found.** The built page was played in a live Chromium, with clicks and keys.

### What was tried

- 54 whole games at 360x640 and 844x390, from random own words and from walks, with typed ribs,
  hints, repeated coughs and reloads. Every score and ending matched a separate model of the rules,
  and the bench stayed in view.
- Own words that were empty, padded, in capitals, full-width, markup, or 100,000 letters long.
  Capitals, digits and composed text in a rib.
- Double clicks on Start, a date, Breathe out and Take that breath back. Enter held down.
- Two tabs, a frozen tab, one brought back by Back, and one running the page from before own words.
- Saves that were cut short, or had a wrong own word, edition or move, or 2,000 coughs. Storage that
  was full or blocked.
- Twelve links, good and bad, and time zones from UTC−12 to UTC+14, as well as an unknown one.
- A chest whose every answer is a dead end, which README.md says nothing rules out. The model found
  none among all listed words of three to five letters and all their shapes. It took no account of
  ribs and words that a game has already used.

### For the owner to decide

README.md names each of these gaps. They're in order of how likely a player is to meet them.

1. **180 listed words can't start a game,** though the ticket says that any will do. FOX and SIX
   get "her baskets can't fill its first chest". This is README.md's open question. By the model,
   typed rarer ribs could fill that chest for 50 of them, such as QUEEN and QUIZ, but not for FOX
   or SIX.
2. **A phone's keyboard may hide why a word was turned down.** In a 360x340 window, standing in for
   a small phone with its keyboard up, type `blorp` and press Enter. The field turns red, but the
   reason is below the dialog's edge until it's scrolled. No real phone was tried.
3. **A real word can cost a cough,** which in a walk is five points for good. Start at HEART, and
   breathe HAG EVER ALOHA REAM TAP: "GRAMP isn't a word that she knows." The words found to be
   missing were uncommon, or names: JUNE can't start a game.
4. **A tab with the page from before own words can lose work.** Start at CAT, breathe COD ALSO TUG,
   type DISH, and press Hint in the old tab.
   - If the old page was opened first, the game survives, but DISH is gone from the bench.
   - If it was opened afterward, as after a rollback, the game is lost. The new page then shows a
     usual first word with no breaths, and "Part of this game couldn't be restored."

### Smaller things

- When storage is full, each hint in a walk adds another "couldn't save the walk" toast. At
  1280x800, a few quick hints cover Breathe out until the toasts go.
- A refused link's notice, such as "The walk for 2027-03-01 is still to come", stays over a new free
  game until it's dismissed.
