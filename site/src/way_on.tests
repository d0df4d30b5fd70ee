import ./test_helpers/games { cat_on, one_way_on }

test "there's a way on until every word in the baskets is a dead end or given up" (seed: u16) {
  game = cat_on(one_way_on, seed)
  expect baskets_have_way_on(game, [])
    and baskets_have_way_on(game, ["dog"])
    and not baskets_have_way_on(game, ["dot"])
  expect not baskets_have_way_on(cat_on("cod also tug tot dog dot", seed), [])
}
