// What the page says about each turn of the game.
import time { Date }
import ./chest { Chest, Flaw, Verdict }
import ./daily { Standing }
import ./damage { Damage }
import ./game { Game, run_to_wake }
import ./hints { Hint }
import ./own_word { Refusal }
import ./score { Scorecard }

pub const too_late = "Too late to wake her"

pub const caught_up = "The game had moved on in another tab, so this one has caught up."

const ways_out = "Take back her last breath, or try ribs of your own."

pub fn capitals(word: Str) -> Text { word.upper_ascii() }

pub fn letter_at(word: Str, place: Int) -> Text { capitals(word[place..place + 1]) }

// Something for the bench's message to say. When she has `exhaled`, `before` is the game as it was,
// and `after` is what the ribs left.
pub type Remark =
  | unfilled
  | filled
  | hinted(Hint)
  | no_hint_needed
  | dead_end_on_bench
  | exhaled(before: Game, after: Game, ribs: List<Text>, verdict: Verdict)
  | took_back(word: Text)

pub fn about(remark: Remark) -> Text {
  match remark {
    :unfilled => "Pick or type a rib for each letter, so that their last letters spell a new word."
    :filled => "If the last letters spell a word, breathe it out."
    :hinted(hint) => whisper("Try {capitals(hint.rib)} for rib {hint.place + 1}.")
    :no_hint_needed => whisper("That's all of them. Let her breathe out.")
    :dead_end_on_bench => whisper("That's a dead end. {ways_out}")
    :exhaled(before, after, ribs, verdict) => about_verdict(before, after, ribs, verdict)
    :took_back(word) =>
      "Change a rib, so that she breathes out something other than {capitals(word)}."
  }
}

// At a chest with no way on, the usual words would ask for what the baskets can't give.
pub fn with_no_way_on(remark: Remark) -> Text {
  match remark {
    :unfilled | :filled | :took_back(_) => ways_out
    :no_hint_needed => whisper("You've found a way that I didn't know.")
    :exhaled(_, _, _, :good(word)) => "She breathes out {capitals(word)}. {ways_out}"
    else => about(remark)
  }
}

fn whisper(words: Str) -> Text { "A puppeteer whispers: “{words}”" }

pub fn about_flaw(chest: Chest, rib: Str, place: Int, flaw: Flaw) -> Text {
  (word, first, length) = (capitals(rib), letter_at(chest.word, place), chest.shape[place])
  match flaw {
    :empty => "Rib {place + 1} is missing. It needs {length} letters, starting with {first}."
    :wrong_start => "Rib {place + 1} has to start with {first}."
    :too_short => "{word} is too short. Rib {place + 1} needs {length} letters."
    :too_long => "{word} is too long. Rib {place + 1} needs {length} letters."
    :unknown => "{word} isn't in her list of words. Try another rib."
    :used => "{word} was a rib in an earlier breath, and can't be used again."
    :doubled => "{word} is already a rib in this breath."
  }
}

fn about_verdict(before: Game, after: Game, ribs: [Text], verdict: Verdict) -> Text {
  match verdict {
    :good(word) => "She breathes out {capitals(word)}. {stirring(before)}"
    :flawed(place, flaw) => about_flaw(before.chest, ribs[place], place, flaw)
    :already_said(word) => "She has already breathed {capitals(word)}. It has to be a new word."
    :not_a_word(letters) =>
      "She coughs! {capitals(letters)} isn't a word that she knows. {cost_of_cough(before, after)}"
  }
}

fn stirring(before: Game) -> Str {
  if before.is_awake { return "On she goes." }
  match run_to_wake - before.run {
    1 => "She's awake, and on her feet!"
    2 => "One eye opens a crack."
    3 => "Her trunk lifts from the ground."
    else => "An ear twitches."
  }
}

fn cost_of_cough(before: Game, after: Game) -> Text {
  if after.is_too_late() { return "{too_late}." }
  if before.run > 0 and not before.is_awake { "The run starts again." } else { "Change a rib." }
}

pub table about_refusal(refusal: Refusal) -> Str {
  :wrong_length => "Your word needs three to five letters."
  :unknown      => "That isn't in her list of words."
  :no_answer    => "She knows that word, but her baskets can't fill its first chest. Try another."
}

pub table about_damage(damage: Damage) -> Str {
  :unreadable  => "Your saved game couldn't be restored."
  :partly_lost => "Part of this game couldn't be restored."
}

pub fn chain(game: Game) -> Text { game.chest.said.map(word => capitals(word)).join(" → ") }

pub fn headline(game: Game) -> Str {
  match game.stage() {
    :arrived => "She reaches the sea"
    :overslept => "She sleeps on"
    :out_of_breath => "Out of breath"
    :asleep => "She's asleep"
    :walking => "She's walking"
  }
}

pub fn epilogue(game: Game) -> Text {
  word = capitals(game.chest.word)
  match game.stage() {
    :arrived => "Her chest is as deep as it goes, and her last word, {word}, drifts over the water."
    :overslept =>
      "Her chest is as deep as it goes, but she never had {run_to_wake} good breaths in a row."
    :out_of_breath => "The baskets have no unused ribs that could grow {word} into her next chest."
    :asleep | :walking => ""
  }
}

pub table weekday(number: Int) -> Str {
  1    => "Monday"
  2    => "Tuesday"
  3    => "Wednesday"
  4    => "Thursday"
  5    => "Friday"
  6    => "Saturday"
  else => "Sunday"
}

fn out_of_100(points: Int) -> Text { "{points} of 100" }

// A walk has no standing until it has been opened.
pub fn standing(of_walk: Standing?) -> Text {
  match of_walk {
    none => "Not begun"
    some(:under_way) => "Under way"
    some(:arrived(points)) => "Ended at the sea: {out_of_100(points)}"
    some(:overslept(points)) => "Ended asleep: {out_of_100(points)}"
  }
}

pub fn score_line(points: Int) -> Text { "Score: {out_of_100(points)}" }

// The game, told for pasting to a friend.
pub fn story(game: Game, coughs: Int, hints: Int, own_ribs: Int, points: Int?) -> Text {
  counts = [
    game.breaths.size.with_noun("breath", "breaths"),
    coughs.with_noun("cough", "coughs"),
    hints.with_noun("hint", "hints"),
    own_ribs.with_noun("rib", "ribs") + " of my own",
  ]

  told = "🐘 The Breathing Elephant\n{chain(game)}\n{headline(game)}: {counts.join(", ")}."
  if points is some(it) { "{told}\n{score_line(it)}" } else { told }
}

// A walk, told without any of its words, since the friend may have yet to play it.
pub fn walk_story(date: Date, ending: Str, card: Scorecard, link: Str) -> Text {
  heading = ["🐘 The Breathing Elephant, {date}", "{ending}: {out_of_100(card.score())}"]
  rows = card.rows.map(row => row.map(mark => mark.worth.square).join(""))
  (heading + rows + [link]).join("\n")
}
