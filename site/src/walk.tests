import ./baskets
import ./daily { january }
import ./english
import ./game { Game }
import ./helpers { words }

// The ticket's walk for 2027-01-11. TEND is from a hint, and EXCEED EMPANADA LEAGUE is a cough.
pub const fog_moves: List<Text> = [
  "fly orca gap", "yawl azure pot", "lamp errata tend", "pecan albino defer",
  "noise offline retell", "exceed empanada league", "eighth exposure linear",
  "hillock ensemble railing",
]

pub fn list_of_walks() -> Frozen<Lexicon> { Frozen.of(english.built_in_list(:second)) }

pub fn fog_walk(moves: Int) -> Walk {
  date = january(11)
  var journal = Journal { ..journal_on(date), exhales: fog_moves[..moves].map(ribs => words(ribs)) }
  if moves > 2 { journal.add_hint(HintedPlace { word: "let", place: 2 }) }
  Walk(date, date).with_moves(date, journal, list_of_walks())
}

// A walk that was opened on its date and played by the game's own answers, which score 50.
pub fn answered(date: Date, lexicon: Frozen<Lexicon>) -> Walk {
  var journal = journal_on(date)
  var game = journal.breed.start(lexicon, journal.seed)
  while (copy game.answer) is some(answer) {
    _ = game.exhale(answer.ribs)
    journal.exhales.push(answer.ribs)
  }

  Walk(date, date).with_moves(date, journal, lexicon)
}

// Every way to fill the chest from its baskets.
pub fn basket_picks(game: Game) -> List<List<Text>> {
  var picks: List<List<Text>> = [[]]
  for basket in baskets.deal(game) {
    picks = picks.flat_map(start => basket.map(rib => start + [rib]))
  }

  picks
}

// A walk that has a cough before every breath.
pub fn overslept(date: Date) -> Walk {
  (lexicon, start) = (list_of_walks(), journal_on(date))
  var game = start.breed.start(lexicon, start.seed), exhales = List<List<Text>>()
  while (copy game.answer) is some(answer) {
    cough = basket_picks(game)
        .first_where(ribs => game.chest.judge(lexicon, ribs) is :not_a_word(_))
      else panic("Every pick spells a word.")
    for ribs in [cough, answer.ribs] {
      _ = game.exhale(ribs)
      exhales.push(ribs)
    }
  }

  Walk(date, date).with_moves(date, Journal { ..start, exhales }, lexicon)
}

test "a walk is under way from when it's opened, and then has its score" {
  date = january(11)
  expect Walk(date, date).noted_standing(date) == :under_way
  expect fog_walk(7).noted_standing(date) == :under_way
  expect fog_walk(8).noted_standing(date) == :arrived(55)
}

// This stands for the walks that people have saved, and shouldn't be made again to get a pass.
const saved_fog: Str = embed "old_games/walk.json"

fn read(text: Str) -> Walk { json.try_decode<Walk>(text) else panic("It can't be read.") }

test "a saved walk still has its seal, and its moves still give what its note says" {
  walk = read(saved_fog)
  expect walk.noted_standing(january(11)) == :arrived(55)
  expect walk.replayed_standing(january(11), list_of_walks()) == :arrived(55)
}

test "the note isn't trusted once it or the moves are damaged, or on another date" {
  (from, to) = each(("orca", "orqa"), (": 55", ": 95"), (`"let"`, `"lot"`))
  expect read(saved_fog.replace(from, to)).noted_standing(january(11)) is none
  expect read(saved_fog).noted_standing(january(12)) is none
}

// The page saved this before there was a way back from XEROX. It has a cough and a hint there, and
// then the breath that spells LATEX.
pub const stuck_walk: Str = embed "old_games/stuck_walk.json"

test "what's kept of a breath that was taken back is saved with the walk, and sealed" {
  (date, stuck) = (january(9), read(stuck_walk))
  expect stuck.noted_standing(date) == :under_way
  var journal = stuck.journal(date)
  for _ in 0..2 { expect journal.take_back(list_of_walks()) is not none }

  text = json.encode(stuck.with_moves(date, journal, list_of_walks()))
  expect read(text).journal(date) == journal and read(text).noted_standing(date) == :under_way
  expect read(text.replace(`"coughs":1`, `"coughs":0`)).noted_standing(date) is none
}

test "every walk of the first year reaches the sea by its answers" {
  set_time_limit(120s)
  (lexicon, month) = (list_of_walks(), each(1..=12))
  for date in january(1).through(Date { year: 2027, month: 12, day: 31 }) {
    if date.month == month { expect answered(date, lexicon).standing == :arrived(50) }
  }
}
