import codec
import sha256 { sha256 }
import ./english

fn fingerprint(words: [Text]) -> Text { codec.hex(sha256(words.join(" "))[..8]) }

// One word can be enough to set back a saved game, and old_games.tests would seldom meet it. Taking
// a word out refuses its rib, adding one can turn a cough into a breath, and a familiar one can
// change which chests are chosen. Only change these figures if that's worth it.
test "the built-in list is the one that games were saved with" {
  list = english.built_in_list()
  known = list.known.keys().sorted()
  familiar = [3, 4, 5, 6, 7, 8].flat_map(size => list.familiar(size).list())
  expect known.size == 25_213 and fingerprint(known) == "7da145ebd8c9b99c"
  expect familiar.size == 10_131 and fingerprint(familiar) == "9f17f3c5bccaa150"
}
