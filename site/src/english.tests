test "every word in the files has three to eight small letters, and is listed once" {
  words = words_of([nouns, verbs, irregular_verbs, others, unfamiliar, added_in_second])
  expect words.filter(word => not (3 <= word.size <= 8)) == []
  expect words.filter(word => word.bytes.any(letter => letter is not 'a'..='z')) == []
  expect Set.of(words).size == words.size
}

test "the list knows words in their usual forms, and no others" {
  list = built_in_list(each(Edition.all))
  for word in "elephant ribs breathed walking ran geese colour".words() { expect list.knows(word) }
  for word in "runned sheeps happyed walkd xyzzy".words() { expect not list.knows(word) }
}

test "a form or a rare word is accepted, but never offered" {
  list = built_in_list(each(Edition.all))
  offered = list.familiar_starting('r', 4)
  expect offered.has("rain") and offered.all(word => word.size == 4 and word.starts_with("r"))
  expect list.knows("ribs") and not offered.has("ribs")
  expect list.knows("roux") and not list.familiar(4).has("roux")
}

test "the real words that were reported missing are accepted, but never offered" {
  list = built_in_list(newest_edition)
  reported = "roti rotis sax gran markup herein abodes whilst reread resend preset subset therein "
    + "thereof whereby amongst podcast"
  for word in reported.words() {
    expect list.knows(word) and not list.familiar(word.size).has(word)
  }
}
