// English's regular endings, so that the built-in list needn't spell out every form of a word.

// These are stressed on their last syllable, which no rule of spelling can tell.
const doubling_verbs: List<Text> = [
  "admit", "allot", "annul", "begin", "commit", "compel", "concur", "control", "debug", "defer",
  "deter", "dispel", "embed", "emit", "equip", "excel", "expel", "extol", "forbid", "forget",
  "format", "impel", "incur", "infer", "kidnap", "occur", "offset", "omit", "outrun", "outwit",
  "patrol", "permit", "prefer", "propel", "rebel", "rebut", "recap", "recur", "refer", "refit",
  "regret", "remit", "repel", "rerun", "reset", "submit", "unclog", "unpin", "unplug", "unwrap",
  "unzip", "upset", "zigzag", "confer",
]

pub fn with_s(word: Str) -> Text {
  if ends_with_any(word, ["s", "x", "z", "ch", "sh"]) { return "{word}es" }
  if before_final_y(word) is some(stem) { return "{stem}ies" }
  "{word}s"
}

pub fn with_ed(verb: Str) -> Text {
  if verb.ends_with("e") { return "{verb}d" }
  if before_final_y(verb) is some(stem) { return "{stem}ied" }
  "{doubled(verb)}ed"
}

pub fn with_ing(verb: Str) -> Text {
  if verb.strip_suffix("ie") is some(stem) { return "{stem}ying" }
  if ends_with_any(verb, ["ee", "oe", "ye"]) { return "{verb}ing" }
  if verb.strip_suffix("e") is some(stem) { return "{stem}ing" }
  "{doubled(verb)}ing"
}

fn is_vowel(letter: u8) -> Bool { letter is 'a' | 'e' | 'i' | 'o' | 'u' }

fn ends_with_any(word: Str, endings: [Str]) -> Bool { endings.any(it => word.ends_with(it)) }

// The y of "cry" turns into an i, but that of "play" follows a vowel, and stays.
fn before_final_y(word: Str) -> Str? {
  stem = try word.strip_suffix("y")
  if is_vowel(try stem.bytes.last()) { none } else { stem }
}

// Doubles the last letter where an ending would, as in "hop" and "hopping".
fn doubled(verb: Str) -> Text {
  // The u of "quit" isn't heard as a vowel.
  sounds = verb.replace("qu", "q")
  [.., vowel, last] = sounds.bytes else return verb
  is_one_short_syllable =
    sounds.bytes.count(is_vowel) == 1 and is_vowel(vowel) and last is not 'w' | 'x' | 'y'

  if is_one_short_syllable or doubling_verbs.has(verb) { "{verb}{Char(last)}" } else { verb }
}
