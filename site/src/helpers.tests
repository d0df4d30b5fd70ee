import ./english { Edition }
import ./lexicon { Lexicon }

pub fn words(text: Str) -> List<Text> { text.words().list().map(word => Text(word)) }

pub fn lexicon_of(text: Str) -> Lexicon { Lexicon(words(text)) }

// The test is run with every edition of the list, since games go on being played with each.
pub fn each_list() -> Frozen<Lexicon> { Frozen.of(english.built_in_list(each(Edition.all))) }
