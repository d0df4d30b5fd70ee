// Whether a saved game came back with less than was saved.
import ./game { Game }
import ./journal { Journal }
import ./lexicon { Lexicon }
import ./replay { Replay, first_game, fits, game_after }

pub type Damage = unreadable | partly_lost

// If the save `is_unreadable`, the journal is just the fresh one that took its place.
pub fn damage_to(journal: Journal, replay: Replay, is_unreadable: Bool) -> Damage? {
  claim (result is none) == (not is_unreadable and is_whole(journal, replay))

  if is_unreadable { return :unreadable }
  if is_whole(journal, replay) { none } else { :partly_lost }
}

pub fn is_whole(journal: Journal, replay: Replay) -> Bool {
  is_word_kept = journal.own_word is none or journal.own_word == replay.game.chest.said.first()
  is_word_kept and replay.skipped == 0 and do_hints_fit(journal, replay.game)
}

// A hint that's been damaged would otherwise just stop costing anything.
fn do_hints_fit(journal: Journal, game: Game) -> Bool {
  reached = game.chest.said + journal.given_up.map(it => copy it.word)
  journal.hinted.all(hint => reached.has(hint.word) and 0 <= hint.place < hint.word.size)
}

// A journal is whole just when it begins at its own word, and all of its exhales and hints fit.
pub proof fn finds_just_the_damage(journal: Journal, lexicon: Frozen<Lexicon>) {
  claim if Replay(journal, lexicon) returns replay {
    is_whole(journal, replay)
      == ((journal.own_word is none or journal.own_word == first_game(journal, lexicon).chest.word)
        and every n, ribs in journal.exhales { fits(game_after(journal, lexicon, n), ribs) }
        and do_hints_fit(journal, replay.game))
  }
}
