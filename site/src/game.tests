import ./breeds { Breed }
import ./test_helpers/games { cat_on }
import ./test_helpers/lists { each_list, lexicon_of, words }

fn follow_answer(edit game: Game) {
  answer = game.answer else panic("The game is over.")
  expect game.exhale(answer.ribs) == :good(answer.word)
}

// Swaps one of the answer's ribs for another that fits, but spoils the word.
fn cough(edit game: Game) {
  answer = game.answer else panic("The game is over.")
  for place in 0..answer.ribs.size {
    for rib in planner.unused_ribs(game.lexicon, game.chest, place) {
      var ribs = copy answer.ribs
      ribs[place] = rib
      if game.chest.judge(game.lexicon, ribs) is :not_a_word(_) {
        _ = game.exhale(ribs)
        return
      }
    }
  }

  panic("Every choice spells a word.")
}

fn real_game(breed: Breed, seed: Int) -> Game { breed.start(each_list(), seed) }

test "a game doesn't start on a chest that can't be filled" {
  expect Game.start(Frozen.of(lexicon_of("cat cod also dog")), "cat", [3, 4, 3], 1) is none
}

test "a good breath brings the new word, and a deeper chest" {
  var game = cat_on("cod also tug dog drip olive gun pen", 1)
  expect game.exhale(words("cod also tug")) == :good("dog")
  expect game.chest.word == "dog" and game.chest.shape == [4, 5, 3]
  expect game.run == 1 and game.stage() == :asleep
}

test "she's out of breath if the words run out while the chest could still deepen" {
  var game = cat_on("cod also tug dog", 1)
  follow_answer(edit game)
  expect game.stage() == :out_of_breath
}

test "the fourth good breath in a row wakes her, and a cough starts the count again" {
  var game = real_game(:elephant, 0)
  for _ in 0..3 { follow_answer(edit game) }
  cough(edit game)
  expect game.run == 0 and game.felt_coughs == 1 and game.breaths.size == 3
  for _ in 0..3 { follow_answer(edit game) }
  expect game.stage() == :asleep
  follow_answer(edit game)
  expect game.stage() == :walking
}

test "a cough doesn't put her back to sleep" {
  var game = real_game(:calf, 0)
  for _ in 0..4 { follow_answer(edit game) }
  cough(edit game)
  expect game.stage() == :walking
}

test "she oversleeps if the chest is at its deepest before any run is finished" {
  var game = real_game(:calf, 0)
  while game.answer is not none {
    cough(edit game)
    follow_answer(edit game)
  }

  expect game.stage() == :overslept
}

test "from every first word, the answers lead to the deepest chest with her awake" {
  set_time_limit(120s)
  breed = each(Breed.all)
  lexicon = each_list()
  for seed in 0..20 {
    var game = breed.start(lexicon, seed)
    expect lexicon.knows(game.chest.word)
    while game.answer is not none { follow_answer(edit game) }
    expect game.stage() == :arrived and shape.depth(game.chest.shape) == breed.deepest
  }
}

fn depths(game: Game) -> List<Int> { game.breaths.map(breath => shape.depth(breath.shape)) }

test "a chest gains two letters a breath, but only one between a cough and her waking" {
  var game = real_game(:elephant, 0)
  for _ in 0..2 { follow_answer(edit game) }
  cough(edit game)
  for _ in 0..5 { follow_answer(edit game) }
  cough(edit game)
  while game.answer is not none { follow_answer(edit game) }
  expect depths(game) == [14, 16, 18, 19, 20, 21, 23, 25, 27, 29, 30]
}

test "from every first word, a cough at the worst moment leaves room for a second run" {
  set_time_limit(120s)
  breed = each(Breed.all)
  lexicon = each_list()
  for seed in 0..20 {
    var game = breed.start(lexicon, seed)
    for _ in 0..3 { follow_answer(edit game) }
    cough(edit game)
    while game.answer is not none { follow_answer(edit game) }
    expect game.stage() == :arrived
  }
}

// XEROX would need two ribs of seven letters that start with X, and the list has only XYLITOL.
test "the answers don't lead to a word whose next chest needs one rib twice" {
  var game = real_game(:mammoth, each(120, 4017, 10_066))
  while game.answer is not none { follow_answer(edit game) }
  expect game.stage() == :arrived
}
