// Free games for tests to start from, and ways to make others.
import ../baskets
import ../game { Game }
import ../journal { Journal }
import ../replay { Replay }
import ./lists { lexicon_of, list_of, words }

// The journal with these exhales after its own. Each is written as "tab undo sofa kit".
pub fn followed_by(journal: Journal, exhales: [Str]) -> Journal {
  Journal { ..journal, exhales: journal.exhales + exhales.map(ribs => words(ribs)) }
}

// The journal with only its first few exhales.
pub fn cut_to(journal: Journal, exhales: Int) -> Journal {
  Journal { ..journal, exhales: journal.exhales[..exhales] }
}

// Plays the journal again, with its own edition of the list.
pub fn replay_of(journal: Journal) -> Replay { Replay(journal, list_of(journal.edition)) }

// A calf at CAT, who knows only the words in `list`.
pub fn cat_on(list: Str, seed: Int) -> Game {
  Game.start(Frozen.of(lexicon_of(list)), "cat", [3, 4, 3], seed) else panic("It can't start.")
}

// With this list, CAT can be breathed out as DOG or DOT, and only DOT can be breathed in turn.
pub const one_way_on = "cod also tug tot dog dot den drip opera tan pan"

// Every way to fill the chest from its baskets.
pub fn basket_picks(game: Game) -> List<List<Text>> {
  var picks: List<List<Text>> = [[]]
  for basket in baskets.deal(game) {
    picks = picks.flat_map(start => basket.map(rib => start + [rib]))
  }

  picks
}

// The game that a new visitor gets.
pub const at_tusk = Journal(:elephant, 0)

// A calf with the first edition of the list, and two hints whose places weren't kept.
pub fn calf(seed: u32, exhales: [Str]) -> Journal {
  followed_by(Journal { breed: :calf, seed, hints: 2 }, exhales)
}

// She's at DEN, and her next good breath wakes her.
pub const on_the_brink = calf(136, ["hub unto mix", "bare ordeal xylem", "embed license melon"])

// That breath spells AXE, whose chest would need a rib of eight letters that starts with X.
pub const out_of_breath = followed_by(on_the_brink, ["dahlia equinox native"])

pub fn mammoth_from(word: Str, seed: u32, exhales: [Str]) -> Journal {
  followed_by(Journal { ..Journal(:mammoth, seed), own_word: word }, exhales)
}

// She's at XEROX, and its chest has no way on. This was found by a search.
pub const no_way_on = mammoth_from("vixen", 204_941, [
  "vex isle xenon ergo nun",
  "xylem ennui notion oust nay",
  "midge index novella twirl yet",
  "earwax xylene amateur limbo tax",
])
