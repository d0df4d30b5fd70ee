import ./breeds { Breed }
import ./test_helpers/lists { each_list }

test "every basket holds unused ribs that fit, with different endings, in order" {
  var game = each(Breed.all).start(each_list(), each(0..3))
  while game.answer is not none {
    answer = copy game.answer else return
    for place, basket in deal(game) {
      expect basket.size <= basket_size and basket.has(answer.ribs[place])
      for rib in basket {
        expect rib[0] == game.chest.word[place] and rib.size == game.chest.shape[place]
        expect game.lexicon.knows(rib) and not game.chest.used.has(rib)
      }

      endings = basket.map(rib => rib[rib.size - 1])
      expect every i in 1..endings.size { endings[i - 1] < endings[i] }
    }

    _ = game.exhale(answer.ribs)
  }

  expect deal(game) == []
}

test "a basket is filled if there are enough endings, and is short if there aren't" (seed: u16) {
  var rng = random.new(seed)
  expect basket_around("cod", ["cab", "cat", "cow", "cry", "cup", "cue"], edit rng).size == 5
  expect basket_around("cod", ["cad", "cab", "cod"], edit rng) == ["cab", "cod"]
}
