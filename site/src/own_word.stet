// The new game that a word typed by the player asks for.
import unicode
import ./breeds { Breed }
import ./journal { Journal }
import ./lexicon { Lexicon }

// A word has `no_answer` if it's in the list, but familiar words can't fill its first chest.
pub type Refusal = wrong_length | unknown | no_answer

// `lexicon` is the list that new games get.
pub fn journal_for(typed: Str, lexicon: Frozen<Lexicon>, seed: u32) -> Journal {
  word = unicode.trim(typed).lower_ascii()
  breed = breed_with(word.char_count()) else fail Refusal.wrong_length
  if not lexicon.knows(word) { fail Refusal.unknown }
  if breed.start_at(lexicon, word, seed) is none { fail Refusal.no_answer }
  Journal { ..Journal(breed, seed), own_word: word }
}

fn breed_with(ribs: Int) -> Breed? {
  Breed.all.first_where(breed => breed.first_shape.size == ribs)
}
