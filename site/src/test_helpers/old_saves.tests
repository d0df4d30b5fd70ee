// Saves that earlier pages wrote. They stand for those that people have, so don't make one again to
// get a test to pass.
import json
import ../journal { Journal }
import ../walk { Walk }

pub const old_calf: Str = embed "../old_games/calf.json"
pub const old_sleepy_calf: Str = embed "../old_games/sleepy_calf.json"
pub const old_elephant: Str = embed "../old_games/elephant.json"
pub const old_mammoth: Str = embed "../old_games/mammoth.json"

// The walk for 2027-01-11, at the sea.
pub const old_fog_walk: Str = embed "../old_games/walk.json"

// The walk for 2027-01-09, from before there was a way back from XEROX. It has a cough and a hint
// there, and then the breath that spells LATEX.
pub const old_walk_at_latex: Str = embed "../old_games/walk_at_latex.json"

// That walk, once LATEX and then XEROX had been taken back. It's byte for byte as the page wrote
// it.
pub const old_walk_taken_back: Str = embed "../old_games/walk_taken_back.json"

pub fn read_journal(text: Str) -> Journal {
  json.try_decode<Journal>(text) else panic("The journal can't be read.")
}

pub fn read_walk(text: Str) -> Walk {
  json.try_decode<Walk>(text) else panic("The walk can't be read.")
}
