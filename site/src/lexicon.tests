import codec
import sha256 { sha256 }
import ./english { Edition }

fn fingerprint(words: [Text]) -> Text { codec.hex(sha256(words.join(" "))[..8]) }

// One word can be enough to set back a saved game, and old_games.tests would seldom meet it. Taking
// a word out refuses its rib, adding one can turn a cough into a breath, and a familiar one can
// change which chests are chosen. So add an edition, and never change these figures.
table known_words(edition: Edition) -> (Int, Str) {
  :first  => (25_213, "7da145ebd8c9b99c")
  :second => (26_562, "010e015d9076158e")
}

table familiar_words(edition: Edition) -> (Int, Str) {
  :first  => (10_131, "9f17f3c5bccaa150")
  :second => (10_130, "cb8189bf836e2017")
}

test "each edition of the list is the one that games were saved with" {
  edition = each(Edition.all)
  list = english.built_in_list(edition)
  known = list.known.keys().sorted()
  familiar = [3, 4, 5, 6, 7, 8].flat_map(size => list.familiar(size).list())
  expect (known.size, fingerprint(known)) == known_words(edition)
  expect (familiar.size, fingerprint(familiar)) == familiar_words(edition)
}

test "new games get the last edition, which accepts every word that an earlier one did" {
  expect Edition.all.last() == english.newest_edition
  newest = english.built_in_list(english.newest_edition)
  for word in english.built_in_list(each(Edition.all)).known { expect newest.knows(word) }
}
