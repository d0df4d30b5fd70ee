// What's saved of one date's walk. Its puppet, its seed and its list come from the date, so no save
// can make it a different game from everyone else's.
import crc
import json { Json }
import time { Date }
import ./daily { Standing, journal_on }
import ./journal { GivenUpWord, Journal }
import ./lexicon { Lexicon }
import ./replay { Replay, game_after }
import ./score { HintedPlace }
import ./tally

// A year of walks would be slow to replay, so each has a note of its `standing`. The `seal` is a
// checksum, which shows whether that note still goes with these moves.
pub data Walk {
  first_opened: Date,
  exhales: List<List<Text>>,
  hinted: List<HintedPlace>,
  standing: Standing,
  seal: u32,
  given_up: List<GivenUpWord> = [],
}

Walk is Json {
  is_saved = true
  given_up as "retreats"
}

// A walk that's opened today for the first time.
pub fn Walk.new(date: Date, today: Date) -> Walk {
  claim result.journal(date) == journal_on(date) and result.first_opened == today

  Walk { first_opened: today, exhales: [], hinted: [], standing: :under_way, seal: 0 }.sealed(date)
}

pub fn Walk.journal(self, date: Date) -> Journal {
  Journal {
    ..journal_on(date),
    exhales: @exhales,
    hints: u32(@hinted.size),
    hinted: @hinted,
    given_up: @given_up,
  }
}

// The walk with this journal's moves in place of its own.
pub fn Walk.with_moves(self, date: Date, journal: Journal, lexicon: Frozen<Lexicon>) -> Walk {
  claim result.exhales == journal.exhales and result.hinted == journal.hinted
  claim result.given_up == journal.given_up and result.first_opened == @first_opened
  claim result.noted_standing(date) == result.replayed_standing(date, lexicon)

  moved = Walk {
    ..self,
    exhales: journal.exhales,
    hinted: journal.hinted,
    given_up: journal.given_up,
  }

  Walk { ..moved, standing: moved.replayed_standing(date, lexicon) }.sealed(date)
}

// It's none if the save has been damaged since the note was made.
pub fn Walk.noted_standing(self, date: Date) -> Standing? {
  if @seal == @checksum(date) { @standing } else { none }
}

pub fn Walk.replayed_standing(self, date: Date, lexicon: Frozen<Lexicon>) -> Standing {
  spec ended = game_after(@journal(date), lexicon, @exhales.size)
  claim (result is :arrived(_)) == (ended.stage() == :arrived)
  claim (result is :overslept(_)) == (ended.stage() == :overslept)

  journal = @journal(date)
  replay = Replay(journal, lexicon)
  points = tally.scorecard(journal, replay)?.score() else panic("Every walk has a score.")
  match replay.game.stage() {
    :arrived => :arrived(points)
    :overslept => :overslept(points)
    :asleep | :walking | :out_of_breath => :under_way
  }
}

fn Walk.sealed(take self, date: Date) -> Walk { Walk { ..self, seal: @checksum(date) } }

// Changing this would unseal every saved walk, and they'd all be replayed whenever they're listed.
fn Walk.checksum(self, date: Date) -> u32 {
  moves = "{json.encode(@exhales)}{json.encode(@hinted)}"

  // Some walks were sealed before any word could be given up. So these come last, and have no
  // brackets around them, which leaves the sum as it was for a walk that has none.
  given_up = @given_up.map(it => json.encode(it)).join("")
  crc.crc32(0, "{date}{moves}{json.encode(@standing)}{given_up}")
}
