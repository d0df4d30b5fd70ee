// Dates, and daily walks for tests to start from.
import clock { FakeClock }
import time { Date }
import ../daily { journal_on }
import ../journal { Journal }
import ../lexicon { Lexicon }
import ../score { HintedPlace }
import ../walk { Walk }
import ./games { basket_picks, followed_by }
import ./lists { list_of_walks }

pub fn january(day: Int) -> Date { Date.of(2027, 1, day) else panic("January has no such day.") }

pub fn noon_on(date: Date) -> FakeClock { FakeClock { ms: (date.start_of_day() + 12h).ms() } }

// A whole walk for 2027-01-11, which starts at FOG. TEND is from a hint, and EXCEED EMPANADA LEAGUE
// is a cough.
pub const fog_moves: [Str] = [
  "fly orca gap", "yawl azure pot", "lamp errata tend", "pecan albino defer",
  "noise offline retell", "exceed empanada league", "eighth exposure linear",
  "hillock ensemble railing",
]

pub fn fog_walk(moves: Int) -> Walk {
  date = january(11)
  var journal = followed_by(journal_on(date), fog_moves[..moves])
  if moves > 2 { journal.add_hint(HintedPlace { word: "let", place: 2 }) }
  Walk(date, date).with_moves(date, journal, list_of_walks())
}

// A walk that was opened on its date and played by the game's own answers, which score 50.
pub fn answered(date: Date, lexicon: Frozen<Lexicon>) -> Walk {
  var journal = journal_on(date)
  var game = journal.breed.start(lexicon, journal.seed)
  while (copy game.answer) is some(answer) {
    _ = game.exhale(answer.ribs)
    journal.exhales.push(answer.ribs)
  }

  Walk(date, date).with_moves(date, journal, lexicon)
}

// A walk that has a cough before every breath.
pub fn overslept(date: Date) -> Walk {
  (lexicon, start) = (list_of_walks(), journal_on(date))
  var game = start.breed.start(lexicon, start.seed), exhales = List<List<Text>>()
  while (copy game.answer) is some(answer) {
    cough = basket_picks(game)
        .first_where(ribs => game.chest.judge(lexicon, ribs) is :not_a_word(_))
      else panic("Every pick spells a word.")
    for ribs in [cough, answer.ribs] {
      _ = game.exhale(ribs)
      exhales.push(ribs)
    }
  }

  Walk(date, date).with_moves(date, Journal { ..start, exhales }, lexicon)
}
