// Taking a breath back, when she's out of breath or there's no way on.
import ./game { Breath }
import ./journal { GivenUpWord, Journal }
import ./lexicon { Lexicon }
import ./replay { Replay, game_after }
import ./tally
import ./way_on { baskets_have_way_on, has_no_way_on, words_given_up }

// A dead end can't be seen coming, and nor can a chest with no way on, so the breath that led to
// either is the one move that can be undone. Any exhales that were saved after it go too, or they'd
// now be played. Returns that breath.
pub fn take_back(edit journal: Journal, lexicon: Frozen<Lexicon>) -> Breath? {
  spec ended = game_after(old journal, lexicon, old journal.exhales.size)
  claim if ended.stage() == :out_of_breath or has_no_way_on(old journal, ended) {
    result is not none and result == ended.breaths.last()
  } else {
    result is none and identical(journal, old journal)
  }

  // No breath leaves the player with no way on and no way back.
  claim result is not none
    or baskets_have_way_on(ended, words_given_up(old journal, ended))
    or ended.stage() is :arrived | :overslept
    or ended.breaths.is_empty()

  // It never erases a hint or a cough.
  claim journal.hints == old journal.hints and journal.hinted == old journal.hinted
  claim tally.coughs(journal, game_after(journal, lexicon, journal.exhales.size))
    == tally.coughs(old journal, ended)

  // The moves are just as they were before that breath, and so the game is too.
  claim every n in 0..old journal.exhales.size {
    if result is not none
        and game_after(old journal, lexicon, n).breaths.size < ended.breaths.size
        and game_after(old journal, lexicon, n + 1).breaths.size == ended.breaths.size {
      journal
        == Journal { ..old journal, exhales: old journal.exhales[..n], given_up: journal.given_up }
    }
  }

  // If there was no way on, that word is given up at the chest that she's back at. Nothing else
  // ever is.
  claim if has_no_way_on(old journal, ended) {
    journal.given_up.size == old journal.given_up.size + 1
      and journal.given_up[..old journal.given_up.size] == old journal.given_up
      and journal.given_up.last()?.chest == game_after(journal, lexicon, journal.exhales.size).chest
      and journal.given_up.last()?.word == ended.chest.word
  } else {
    journal.given_up == old journal.given_up
  }

  Replay { game, to_last_breath, .. } = Replay(journal, lexicon)
  gives_up_word = has_no_way_on(journal, game)
  if game.stage() != :out_of_breath and not gives_up_word { return none }

  // The move that led here was a good breath, so only later moves can take coughs with them.
  spec whole = journal
  journal.exhales.truncate(to_last_breath - 1)
  prove journal.exhales[..to_last_breath - 1] == whole.exhales[..to_last_breath - 1]
  if gives_up_word {
    before = Replay(journal, lexicon).game
    journal.given_up.push(GivenUpWord {
      chest: before.chest,
      word: game.chest.word,
      coughs: u32(game.felt_coughs - before.felt_coughs),
      hints_so_far: u32(journal.hinted.size),
    })
  }

  game.breaths.last()
}
