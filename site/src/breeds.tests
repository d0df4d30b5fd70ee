import ./test_helpers/lists { each_list }

// `start` panics otherwise. It's proved that the seed makes no difference to that.
test "every first word is in the list, and its chest can be filled" {
  lexicon = each_list()
  for breed in Breed.all {
    for seed, word in first_words(breed).words().list() {
      expect lexicon.knows(word) and breed.start(lexicon, seed).chest.word == word
    }
  }
}

test "the gauge of each puppet ends where its chest has no room left" {
  breed = each(Breed.all)
  expect shape.depth(breed.first_shape) + shape.room_left(breed.first_shape) == breed.deepest
}
