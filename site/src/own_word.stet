// The new game that a word typed by the player asks for.
import unicode
import ./breeds { Breed }
import ./damage { is_whole }
import ./english { newest_edition }
import ./journal { Journal }
import ./lexicon { Lexicon }
import ./replay { Replay }

// A word has `no_answer` if it's in the list, but familiar words can't fill its first chest.
pub type Refusal = wrong_length | unknown | no_answer

// `lexicon` is the list that new games get.
pub fn journal_for(typed: Str, lexicon: Frozen<Lexicon>, seed: u32) -> Journal {
  spec wanted = unicode.trim(typed).lower_ascii()
  spec letters = wanted.char_count()
  spec puppet = if letters == 3 { Breed.calf } else if letters == 4 { :elephant } else { :mammoth }
  claim succeeds == (3 <= letters <= 5 and puppet.can_start_at(lexicon, wanted))
  claim (fails Refusal.wrong_length) == not (3 <= letters <= 5)
  claim (fails Refusal.unknown) == (3 <= letters <= 5 and not lexicon.knows(wanted))
  claim if succeeds {
    result == Journal { breed: puppet, seed, edition: newest_edition, own_word: wanted }
  }

  // The player is never given some other word, or a new game that's said to be damaged.
  claim if succeeds {
    if Replay(result, lexicon) returns replay {
      replay.game.chest.word == wanted and is_whole(result, replay)
    }
  }

  word = unicode.trim(typed).lower_ascii()
  breed = breed_with(word.char_count()) else fail Refusal.wrong_length
  if not lexicon.knows(word) { fail Refusal.unknown }
  if breed.start_at(lexicon, word, seed) is none { fail Refusal.no_answer }
  Journal { ..Journal(breed, seed), own_word: word }
}

fn breed_with(ribs: Int) -> Breed? {
  Breed.all.first_where(breed => breed.first_shape.size == ribs)
}
