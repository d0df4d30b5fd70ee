test "plurals" {
  words = ["rib", "box", "wish", "torch", "pony", "key", "piano"]
  expect words.map(it => with_s(it)).join(" ") == "ribs boxes wishes torches ponies keys pianos"
}

test "past tenses" {
  verbs = ["walk", "wake", "cry", "play", "hop", "quip", "rain", "fix", "open", "admit"]
  expect verbs.map(it => with_ed(it)).join(" ")
    == "walked waked cried played hopped quipped rained fixed opened admitted"
}

test "participles" {
  verbs = ["walk", "wake", "tie", "see", "dye", "ski", "run", "sew", "begin"]
  expect verbs.map(it => with_ing(it)).join(" ")
    == "walking waking tying seeing dyeing skiing running sewing beginning"
}
