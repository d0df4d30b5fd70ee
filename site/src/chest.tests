import ./test_helpers/lists { lexicon_of, words }

fn verdict(chest: Chest, ribs: [Text]) -> Verdict {
  lexicon = lexicon_of("cat dog cod also tug cab area tot ten tea cup act atom tab tent")
  chest.judge(lexicon, ribs)
}

const cat = Chest { word: "cat", shape: [3, 4, 3], used: ["cup"], said: ["cat"] }

test "good ribs breathe out the word that their last letters spell" {
  expect verdict(cat, words("cod also tug")) == :good("dog")
}

test "the first rib that's wrong is named, with the reason" {
  expect verdict(cat, ["cod", "", "tug"]) == :flawed(1, :empty)
  expect verdict(cat, words("tug also cod")) == :flawed(0, :wrong_start)
  expect verdict(cat, words("cod act tug")) == :flawed(1, :too_short)
  expect verdict(cat, words("cod also tent")) == :flawed(2, :too_long)
  expect verdict(cat, words("cod aaao tug")) == :flawed(1, :unknown)
  expect verdict(cat, words("cup also tug")) == :flawed(0, :used)
}

test "a rib can't be used twice in one breath" {
  tot = Chest { word: "tat", shape: [3, 4, 3] }
  expect verdict(tot, words("tot also tot")) == :flawed(2, :doubled)
}

test "the last letters have to spell a word, in order" {
  expect verdict(cat, words("cab atom ten")) == :not_a_word("bmn")
}

test "the word has to be a new one" {
  chest = Chest { ..cat, said: ["dog", "cat"] }
  expect verdict(chest, words("cod also tug")) == :already_said("dog")
}

test "a breath uses up its ribs and its word" {
  expect cat.after(words("cod also tug"), "dog") == Chest {
    word: "dog",
    shape: [3, 4, 3],
    used: words("cup cod also tug"),
    said: words("cat dog"),
  }
}
