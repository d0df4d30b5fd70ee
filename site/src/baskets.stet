// Each place in the chest comes with a basket of ribs to pick from, so that nobody has to guess
// what's in the list.
import random { Rng }
import ./game { Game }
import ./planner { is_spare }

pub const basket_size = 5

// The same game always deals the same baskets. There are none once it's over.
pub fn deal(game: Game) -> List<List<Text>> {
  // Picking from the baskets is always enough for a good breath.
  claim if game.answer is some(answer) {
    result.size == answer.ribs.size and every place, rib in answer.ribs { result[place].has(rib) }
  }

  claim if game.answer is none { result.is_empty() }

  // Every rib that's offered is a familiar word that fits its place, and hasn't been used.
  claim every place, basket in result {
    is_tidy(basket) and every rib in basket { is_spare(game.lexicon, game.chest, place, rib) }
  }

  claim every basket in result {
    every rib in basket { not game.lexicon.shunned.has(rib) }
  }

  answer = game.answer else return []
  var rng = random.stream(game.seed, -1 - game.breaths.size)
  var baskets = List<List<Text>>()
  for place, rib in answer.ribs {
    spares = planner.unused_ribs(game.lexicon, game.chest, place)
    baskets.push(basket_around(rib, spares, edit rng))
  }

  baskets
}

// No two ribs of a basket end alike, since that would be the same choice twice. They're sorted by
// their endings, so the answer's position gives nothing away.
spec fn is_tidy(basket: [Text]) -> Bool {
  basket.size <= 5
    and not basket.has("")
    and every i in 1..basket.size { ending(basket[i - 1]) < ending(basket[i]) }
}

fn ending(rib: Str) -> u8 {
  require rib != ""

  rib[rib.size - 1]
}

fn basket_around(answer: Str, take spares: List<Text>, edit rng: Rng) -> List<Text> {
  proved require answer != "" and every spare in spares { spare != "" }
  claim result.has(answer) and is_tidy(result)
  claim every rib in result { rib == answer or (old spares).has(rib) }

  var basket: List<Text> = [answer]
  rng.shuffle(edit spares)
  for spare in spares {
    invariant basket.all_distinct(rib => ending(rib))

    if basket.size == basket_size { break }
    if basket.all(rib => ending(rib) != ending(spare)) { basket.push(spare) }
  }

  basket.sorted_by(rib => ending(rib))
}
