import ./lexicon { Lexicon }

pub fn words(text: Str) -> List<Text> { text.words().list().map(word => Text(word)) }

pub fn lexicon_of(text: Str) -> Lexicon { Lexicon(words(text)) }
