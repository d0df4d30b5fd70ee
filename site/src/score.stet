// What a game's ribs were worth, and the score that they make.
import json { Json }
import ./game { Game }

pub const cough_cost = 5

// A place that a hint has filled. A game's breaths never have a word twice, so that names its chest
// among them.
pub data HintedPlace { word: Text, place: Int }
HintedPlace is Json

// `points` are for each of a rib's letters.
pub table Worth | points: Int | square: Str {
  gilded        | 100         | "🟨"
  basket        | 50          | "🟦"
  hinted        | 0           | "⬜"
}

// A rib of a good breath.
pub data Mark { rib: Text, worth: Worth }

// `rows` has a row for each good breath.
pub data Scorecard { rows: List<List<Mark>>, coughs: Size }

// `own_ribs` are those that weren't in their baskets.
pub fn Scorecard.new(
  game: Game,
  own_ribs: [Text],
  hinted: [HintedPlace],
  coughs: Size,
) -> Scorecard {
  claim result.coughs == coughs and result.rows.size == game.breaths.size
  claim every at, breath in game.breaths {
    result.rows[at].size == breath.ribs.size and every place, mark in result.rows[at] {
      is_hinted = hinted.has(HintedPlace { word: breath.old_word, place })
      mark.rib == breath.ribs[place]
        and mark.worth.points
          == if is_hinted { 0 } else if own_ribs.has(mark.rib) { 100 } else { 50 }
    }
  }

  rows = game.breaths.map(breath => List.filled_by(breath.ribs.size, place => {
    rib = breath.ribs[place]
    is_hinted = hinted.has(HintedPlace { word: breath.old_word, place })
    Mark { rib, worth: worth_of(is_hinted, own_ribs.has(rib)) }
  }))

  Scorecard { rows, coughs }
}

table worth_of(is_hinted: Bool, is_own: Bool) -> Worth {
  true  | _     => :hinted
  false | true  => :gilded
  false | false => :basket
}

pub fn Scorecard.score(self) -> Int {
  claim result == score_of(@rows.flat_map(row => row), @coughs) and 0 <= result <= 100

  score_of(@rows.flat_map(row => row), @coughs)
}

spec fn letters_in(marks: [Mark]) -> Int { marks.sum(mark => mark.rib.size) }

spec fn points_in(marks: [Mark]) -> Int { marks.sum(mark => mark.rib.size * mark.worth.points) }

// The average over every letter, rounded down, less 5 for each cough.
fn score_of(marks: [Mark], coughs: Size) -> Int {
  claim result
    == if letters_in(marks) == 0 {
      0
    } else {
      max(0, points_in(marks) / letters_in(marks) - 5 * coughs)
    }

  claim 0 <= result <= 100

  // Hints alone earn nothing.
  claim if marks.all(mark => mark.worth == :hinted) { result == 0 }

  var letters = 0, points = 0
  for mark in marks {
    letters += mark.rib.size
    points += mark.rib.size * mark.worth.points
  }

  if letters == 0 { 0 } else { max(0, points / letters - cough_cost * coughs) }
}

// With the same ribs, nobody gains by having one more of their places hinted, or by coughing.
pub proof fn help_never_pays(marks: List<Mark>, at: Int, coughs: Size, more_coughs: Size) {
  require 0 <= at < marks.size and more_coughs >= coughs

  spec hinted = marks.with_item_at(at, Mark { ..marks[at], worth: :hinted })
  claim score_of(hinted, coughs) <= score_of(marks, coughs)
  claim score_of(marks, more_coughs) <= score_of(marks, coughs)
}
