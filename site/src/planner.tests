import ./test_helpers/lists { lexicon_of, words }

const cat = Chest { word: "cat", shape: [3, 4, 3], said: ["cat"] }

fn deepened(list: Str, chest: Chest, growth: Int, seed: Int) -> Plan? {
  var rng = random.new(seed)
  deepen(lexicon_of(list), chest, growth, edit rng)
}

test "the chest takes the only shape that the words can fill" (seed: u16) {
  plan = deepened("dog card armada audio twig", cat, 1, seed) else panic("There's a shape.")
  expect plan.chest.shape == [4, 5, 4]
  expect plan.answer == Answer { ribs: words("card audio twig"), word: "dog" }
}

test "the chest grows by as near as it can to what's asked" (seed: u16) {
  list = "dog cod card audio tug twig"
  expect deepened(list, cat, 1, seed)?.chest.shape == some([3, 5, 3])
  expect deepened(list, cat, 3, seed)?.chest.shape == some([4, 5, 4])
}

test "a shape that only a used rib could fill isn't chosen" (seed: u16) {
  chest = Chest { ..cat, used: ["cod"] }
  expect deepened("dog cod card audio tug", chest, 1, seed)?.chest.shape == some([4, 5, 3])
  expect deepened("dog cod audio tug", chest, 1, seed) is none
}

test "a shape that needs one rib in two places isn't chosen" (seed: u16) {
  chest = Chest { word: "tat", shape: [3, 4, 3] }
  expect deepened("pop top audio", chest, 1, seed) is none
  expect deepened("pop top tip audio", chest, 1, seed) is not none
}

test "a shape that could only spell an old word isn't chosen" (seed: u16) {
  expect deepened("dog cod audio tug", Chest { ..cat, said: words("dog cat") }, 1, seed) is none
}

test "an answer that can be breathed in turn is preferred" (seed: u16) {
  var rng = random.new(seed)
  lexicon = lexicon_of("cod also tug tot dog dot den drip opera tan pan")
  expect fill(lexicon, cat, edit rng)?.word == "dot"
}

// With so few letters, lists that can fill a chest and lists that can't are both common.
fn tiny_list(edit rng: Rng) -> List<Text> {
  var list = List<Text>()
  for _ in 0..rng.between(5, 30) {
    var word = ""
    for _ in 0..rng.between(3, 6) {
      word.add(if rng.chance(0.5) { "a" } else { "b" })
    }

    list.push(word)
  }

  list
}

fn can_be_filled_by_trying_all(list: [Text], chest: Chest) -> Bool {
  lexicon = Lexicon(list)
  list.any(a => list.any(b => list.any(c => chest.judge(lexicon, [a, b, c]) is :good(_))))
}

test "a chest only fails to deepen when trying every choice of ribs fails too" (seed: u16) {
  var rng = random.new(seed)
  list = tiny_list(edit rng)
  chest = Chest { word: "aba", shape: [3, 4, 3], used: rng.sample(list, 2), said: ["aba"] }
  can_deepen = deeper_shapes(chest.shape)
    .any(shape => can_be_filled_by_trying_all(list, Chest { ..chest, shape }))
  expect (deepen(Lexicon(list), chest, 1, edit rng) is not none) == can_deepen
}
