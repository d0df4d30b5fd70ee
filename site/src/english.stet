// The built-in list. Its words are in words/, sorted by the endings that they take.
import ./endings { with_ed, with_ing, with_s }
import ./lexicon { Lexicon }

const nouns: Str = embed "words/nouns.txt"
const verbs: Str = embed "words/verbs.txt"
const irregular_verbs: Str = embed "words/irregular_verbs.txt"
const others: Str = embed "words/others.txt"

// Rare words, and the forms that no rule makes, such as "geese" and "swam".
const unfamiliar: Str = embed "words/unfamiliar.txt"
const added_in_second: Str = embed "words/second/unfamiliar.txt"

// One word more or less can set back a saved game, so each game keeps the edition that it began
// with. To change the list, add an edition, and leave these and their files as they are.
pub type Edition = first | second

pub const newest_edition = Edition.second

// The rarer words that an edition has, and the first didn't.
table added_words(edition: Edition) -> Str {
  :first  => ""
  :second => added_in_second
}

// These are accepted from the player, but the game never offers them or leads to them.
table shunned_words(edition: Edition) -> Str {
  :first  => ""
  :second => "chink"
}

pub fn built_in_list(edition: Edition) -> Lexicon {
  var forms = words_of([unfamiliar, added_words(edition)])
  for word in words_of([nouns, verbs, irregular_verbs]) { forms.push(with_s(word)) }
  for verb in words_of([verbs, irregular_verbs]) { forms.push(with_ing(verb)) }
  for verb in words_of([verbs]) { forms.push(with_ed(verb)) }

  familiar = words_of([nouns, verbs, irregular_verbs, others])
  Lexicon(familiar, unfamiliar: forms, shunned: words_of([shunned_words(edition)]))
}

fn words_of(files: [Str]) -> List<Text> {
  var words = List<Text>()
  for file in files {
    for word in file.words() { words.push(word) }
  }

  words
}
