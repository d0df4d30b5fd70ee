import ./replay { first_game }
import ./test_helpers/lists { newest_list }

test "a word's length picks the puppet, whatever its capitals and the spaces around it" {
  (typed, word, breed) = each(
    ("cat", "cat", Breed.calf),
    (" Rose ", "rose", Breed.elephant),
    ("PIANO", "piano", Breed.mammoth),
    ("\u{a0}cats\t\u{3000}", "cats", Breed.elephant),
    ("swam", "swam", Breed.elephant),
    ("roti", "roti", Breed.elephant),
    ("chink", "chink", Breed.mammoth),
  )

  expect journal_for(typed, newest_list(), 7)
    == Journal { breed, seed: 7, edition: :second, own_word: word }
}

test "the length is judged first, and goes by characters and not bytes" {
  lexicon = newest_list()
  for typed in ["", "    ", "go", " go ", "giraffe", "blorps", "éé", "🐘"] {
    expect journal_for(typed, lexicon, 0) fails Refusal.wrong_length
  }

  for typed in ["blorp", "c4t", "c at", "cat!", "café", "naïve"] {
    expect journal_for(typed, lexicon, 0) fails Refusal.unknown
  }
}

test "every listed word of three to five letters starts, apart from 180 with no answer" {
  set_time_limit(120s)
  lexicon = newest_list()
  var started = 0, turned_down = List<Text>()
  for seed, word in lexicon.known.keys().filter(it => 3 <= it.size <= 5) {
    journal = journal_for(word, lexicon, u32(seed)) catch refusal {
      expect refusal == :no_answer
      turned_down.push(word)
      continue
    }

    game = first_game(journal, lexicon)
    expect game.chest.said == [word]
    expect game.answer is some(answer) and answer.avoids_dead_end(lexicon, game.chest)
    started += 1
  }

  expect started == 8_765 and turned_down.size == 180
  expect ["fox", "quiz", "queen"].all(word => turned_down.has(word))
  expect turned_down.filter(word => not word.starts_with("q") and not word.has('x')) == ["unify"]
}
