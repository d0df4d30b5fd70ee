// The hints and the coughs that a game is charged for. Taking a breath back erases none of them, so
// the game that's replayed doesn't have them all.
import ./game { Game }
import ./journal { Journal }
import ./replay { Replay }
import ./score { HintedPlace, Scorecard }

// Every cough that counts, with those at chests that she has been taken back from.
pub fn coughs(journal: Journal, game: Game) -> Int {
  game.felt_coughs + journal.given_up.sum(it => Int(it.coughs))
}

// The hinted places of this game's chests. A hint at a chest that she was taken back from only
// counts again if she returns to it by the same words.
pub fn hinted_places(journal: Journal, game: Game) -> List<HintedPlace> {
  claim if journal.given_up.is_empty() { result == journal.hinted }

  var places = List<HintedPlace>()
  for at, hint in journal.hinted {
    if words_to_left_chest(journal, at, hint.word) is some(said) {
      if not game.chest.said.starts_with(said) { continue }
    }

    places.push(hint)
  }

  places
}

// The words that had led to a hint's chest, if she has since been taken back from it.
//
// A hint names its chest only by `word`, and she may have reached that several times, by different
// words. But hints are saved in the order that they're given, so a hint's position, `at`, says
// when that was. Its chest is the one that she left when the word was next given up.
fn words_to_left_chest(journal: Journal, at: Int, word: Str) -> List<Text>? {
  left = try journal.given_up.first_where(it => it.word == word and at < it.hints_so_far)
  left.chest.said + [left.word]
}

// There's none if some hint's place is unknown.
pub fn scorecard(journal: Journal, replay: Replay) -> Scorecard? {
  claim (result is none) == (journal.hinted.size < journal.hints)
  claim if result is some(card) { card.coughs == coughs(journal, replay.game) }

  if journal.hinted.size < journal.hints { return none }
  game = replay.game
  Scorecard(game, replay.own_ribs, hinted_places(journal, game), coughs(journal, game))
}
