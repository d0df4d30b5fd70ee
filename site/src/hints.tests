import random { Rng }
import ./baskets
import ./breeds { Breed }
import ./test_helpers/games { cat_on, one_way_on }
import ./test_helpers/lists { each_list, newest_list, words }

test "a hint changes a rib sooner than lead to a dead end" (seed: u16) {
  game = cat_on(one_way_on, seed)
  expect next_hint(game, [], ["", "also", "tug"]) == Hint { place: 0, rib: "cod" }
  expect next_hint(game, [], words("cod also tug")) == Hint { place: 2, rib: "tot" }
}

test "if every breath is a dead end, a hint still builds on the bench" (seed: u16) {
  game = cat_on("cod also tug tot dog dot", seed)
  for last in ["tug", "tot"] {
    expect next_hint(game, [], ["cod", "", last]) == Hint { place: 1, rib: "also" }
    expect next_hint(game, [], ["cod", "also", last]) is none
  }
}

test "a hint leads away from a word that was given up, even the game's own answer" (seed: u16) {
  // DOG and DOT can both be breathed in turn.
  game = cat_on("{one_way_on} gun", seed)
  for (word, last, other) in [("dog", "tug", "tot"), ("dot", "tot", "tug")] {
    expect next_hint(game, [], ["cod", "also", last]) is none
    expect next_hint(game, [word], ["cod", "also", last]) == Hint { place: 2, rib: other }
  }
}

// Each place is empty, or has a rib from its basket, one that fits, a used one or a misspelling.
fn random_bench(game: Game, edit rng: Rng) -> List<Text> {
  var ribs = List<Text>()
  for place, basket in baskets.deal(game) {
    spares = planner.unused_ribs(game.lexicon, game.chest, place)
    (picked, typed) = (basket[rng.below(basket.size)], spares[rng.below(spares.size)])
    kinds: List<Text> = ["", picked, picked, typed, typed, game.chest.used.last() else "", "qqq"]
    ribs.push(kinds[rng.below(kinds.size)])
  }

  ribs
}

// Goes through the familiar words, where the hints go through the baskets.
fn fewest_changes(game: Game, ribs: [Text]) -> Int {
  dealt = baskets.deal(game)
  var fewest = ribs.size
  for word in game.lexicon.familiar(ribs.size) {
    var breath = ribs.list(), changes = 0
    for place, rib in ribs {
      if game.chest.flaw(game.lexicon, breath, place) is none and rib.bytes.last() == word[place] {
        continue
      }

      breath[place] = dealt[place].first_where(it => it.bytes.last() == word[place]) else ""
      changes += 1
    }

    if changes < fewest
        and game.chest.judge(game.lexicon, breath) == :good(word)
        and Answer { ribs: breath, word }.avoids_dead_end(game.lexicon, game.chest) {
      fewest = changes
    }
  }

  fewest
}

test "hints alone finish any bench, and change no more ribs than they have to" {
  set_time_limit(120s)
  (breed, seed) = (each(Breed.all), each(0..4))
  var game = breed.start(each_list(), seed), rng = random.new(seed)
  while game.answer is not none {
    var ribs = List<Text>()
    for _ in 0..5 {
      ribs = random_bench(game, edit rng)
      fewest = fewest_changes(game, ribs)
      var places = Set<Int>()
      while next_hint(game, [], ribs) is some(hint) {
        expect not places.has(hint.place)
        places.add(hint.place)
        ribs[hint.place] = hint.rib
      }

      expect places.size <= fewest and game.chest.judge(game.lexicon, ribs) is :good(_)
    }

    _ = game.exhale(ribs)
  }

  expect game.stage() == :arrived
}

fn last_letters(ribs: [Text]) -> List<u8> { ribs.filter_map(rib => rib.bytes.last()) }

// The benches that a player could leave a rib short of spelling `word`.
fn a_rib_short_of(game: Game, word: Str) -> List<List<Text>> {
  ribs = List.filled_by(word.size, place => {
    spares = planner.unused_ribs(game.lexicon, game.chest, place)
    spares.first_where(rib => rib.bytes.last() == word[place]) else ""
  })

  List.filled_by(word.size, gap => List.filled_by(word.size, at => if at == gap {
    ""
  } else {
    copy ribs[at]
  }))
}

test "a new game never offers CHINK, and no hint spells it, however near the bench is" {
  set_time_limit(120s)
  lexicon = newest_list()
  expect lexicon.knows("chink") and not lexicon.familiar(5).has("chink")
  for seed in 0..40 {
    var game = Breed.mammoth.start(lexicon, seed)
    while game.breaths.size < 3 {
      for near in a_rib_short_of(game, "chink") {
        var ribs = copy near
        while next_hint(game, [], ribs) is some(hint) {
          ribs[hint.place] = hint.rib
          expect hint.rib != "chink" and last_letters(ribs) != "chink".bytes
        }
      }

      _ = game.exhale(copy game.answer?.ribs else panic("The game is over."))
    }
  }
}
