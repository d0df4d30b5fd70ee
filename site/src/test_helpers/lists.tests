// The lists of words that tests play with.
import ../english { Edition }
import ../lexicon { Lexicon }

pub fn words(text: Str) -> List<Text> { text.words().list().map(word => Text(word)) }

pub fn lexicon_of(text: Str) -> Lexicon { Lexicon(words(text)) }

pub fn list_of(edition: Edition) -> Frozen<Lexicon> { Frozen.of(english.built_in_list(edition)) }

pub fn newest_list() -> Frozen<Lexicon> { list_of(english.newest_edition) }

pub fn list_of_walks() -> Frozen<Lexicon> { list_of(:second) }

// The test is run with every edition of the list, since games go on being played with each.
pub fn each_list() -> Frozen<Lexicon> { list_of(each(Edition.all)) }
