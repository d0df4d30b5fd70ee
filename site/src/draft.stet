// The ribs that are on the bench. They're saved with the name of their chest, so that they last as
// long as it does, and are never shown in another.
import json { Json }
import ./game { Game }
import ./shape { longest_rib }

// The picture draws a rib a byte at a time, so saved text that has anything else isn't read.
pub type Letters = Text where it.bytes.all(letter => letter is 'a'..='z')

// More than any rib has, so a word that's cut to this is still refused as too long.
const most_letters = longest_rib + 4

fn letters_of(text: Str) -> Letters {
  letters = text.lower_ascii().bytes.filter(letter => letter is 'a'..='z').utf8_lossy()
  letters.first_bytes(most_letters)
}

// A game never breathes a word twice, so its seed and the word are enough to name a chest.
pub data Draft { seed: Int = 0, word: Text = "", ribs: List<Letters> = [] }
Draft is Json

pub fn Draft.of(game: Game, ribs: [Text]) -> Draft {
  Draft { seed: game.seed, word: game.chest.word, ribs: ribs.map(rib => letters_of(rib)) }
}

// What's in each place of this game's chest.
pub fn Draft.ribs_for(self, game: Game) -> List<Text> {
  places = game.chest.word.size
  if @seed != game.seed or @word != game.chest.word { return List.filled(places, "") }
  List.filled_by(places, place => @ribs.get(place) else "")
}
