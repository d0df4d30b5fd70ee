// What a puppeteer whispers to a player who's stuck.
import ./game { Game }
import ./planner { Answer }

pub data Hint { place: Int, rib: Text }

// Whether these ribs are a good breath, which won't leave her out of breath.
spec fn needs_no_help(game: Game, ribs: [Text]) -> Bool {
  any word: Text {
    game.chest.is_good_breath(game.lexicon, ribs, word)
      and not Answer { ribs, word }.is_dead_end(game.lexicon, game.chest)
  }
}

pub fn next_hint(game: Game, ribs: [Text]) -> Hint? {
  require ribs.size == game.chest.word.size

  // Ribs that are ready to be breathed out are left alone, and any others get a hint.
  claim (result is none)
    == (game.answer is none or game.answer?.ribs == ribs or needs_no_help(game, ribs))

  // It's the first rib of the game's answer that isn't already in its place.
  claim if result is some(hint) and game.answer is some(answer) {
    0 <= hint.place < ribs.size
      and hint.rib == answer.ribs[hint.place]
      and hint.rib != ribs[hint.place]
      and every earlier in 0..hint.place { ribs[earlier] == answer.ribs[earlier] }
  }

  answer = try game.answer
  if game.chest.judge(game.lexicon, ribs) is :good(word) {
    if Answer { ribs, word }.lets_her_go_on(game.lexicon, game.chest) { return none }
  }

  for place, rib in answer.ribs {
    if ribs[place] != rib { return Hint { place, rib } }
  }

  none
}
