// Each place in the chest comes with a basket of ribs to pick from, so that nobody has to guess
// what's in the list.
import random { Rng }
import ./game { Game }
import ./planner

pub const basket_size = 5

// The same game always deals the same baskets. There are none once it's over.
pub fn deal(game: Game) -> List<List<Text>> {
  // Picking from the baskets is always enough for a good breath.
  claim if game.answer is some(answer) {
    result.size == answer.ribs.size and every place, rib in answer.ribs { result[place].has(rib) }
  }

  answer = game.answer else return []
  var rng = random.stream(game.seed, -1 - game.breaths.size)
  var baskets = List<List<Text>>()
  for place, rib in answer.ribs {
    spares = planner.unused_ribs(game.lexicon, game.chest, place)
    baskets.push(basket_around(rib, spares, edit rng))
  }

  baskets
}

// No two ribs of a basket end alike, since that would be the same choice twice. They're sorted by
// their endings, so the answer's position gives nothing away.
fn basket_around(answer: Str, take spares: List<Text>, edit rng: Rng) -> List<Text> {
  claim result.has(answer)

  var basket: List<Text> = [answer]
  rng.shuffle(edit spares)
  for spare in spares {
    if basket.size == basket_size { break }
    if basket.all(rib => rib.bytes.last() != spare.bytes.last()) { basket.push(spare) }
  }

  basket.sorted_by(rib => rib[rib.size - 1])
}
