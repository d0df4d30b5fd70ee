// One elephant, from her first breath to her last. The brief's rules are claims on these types.
import random
import ./chest { Chest, Verdict }
import ./lexicon { Lexicon }
import ./planner { Answer }
import ./shape { Shape, deeper_shapes, is_deeper, is_rounded }

pub const run_to_wake = 4

// A good breath.
pub type Breath {
  pub readonly old_word: Text,
  pub readonly shape: Shape,
  pub readonly ribs: List<Text>,
  pub readonly new_word: Text,
}
  claim @old_word.size == @ribs.size == @new_word.size == @shape.size
  // The ribs follow the shape. Their first letters spell the old word, and their last the new.
  claim every place, rib in @ribs {
    rib.size == @shape[place]
      and rib[0] == @old_word[place]
      and rib[rib.size - 1] == @new_word[place]
  }

// `answer` is one way to fill the chest, and is none once the game is over. `run` counts the good
// breaths since the last cough.
pub type Game {
  pub readonly lexicon: Frozen<Lexicon>,
  pub readonly seed: Int,
  pub readonly chest: Chest,
  pub readonly answer: Answer?,
  pub readonly breaths: List<Breath> = [],
  pub readonly run: Int = 0,
  pub readonly coughs: Int = 0,
  pub readonly is_awake: Bool = false,
}
  // Every rib and every new word is in the list.
  claim every breath in @breaths {
    @lexicon.knows(breath.new_word) and every rib in breath.ribs { @lexicon.knows(rib) }
  }
  // No rib is used twice, in one breath or in two.
  claim every breath in @breaths {
    every place, rib in breath.ribs {
      every earlier in 0..place { breath.ribs[earlier] != rib }
    }
  }
  claim every later, breath in @breaths {
    every earlier in 0..later {
      every rib in @breaths[earlier].ribs { not breath.ribs.has(rib) }
    }
  }
  claim every breath in @breaths {
    every rib in breath.ribs { @chest.used.has(rib) }
  }
  // Nothing but those ribs is ever refused as used.
  claim @chest.used == @breaths.flat_map(breath => breath.ribs)
  // Each word that she breathes out is a new one, and no other word is refused as old.
  claim @chest.said == @breaths.map(breath => breath.old_word) + [@chest.word]
  claim every later, breath in @breaths {
    every earlier in 0..=later { breath.new_word != @breaths[earlier].old_word }
  }
  // Each breath takes in the word that the one before let out, and has a deeper chest.
  claim every i in 1..@breaths.size {
    @breaths[i].old_word == @breaths[i - 1].new_word
      and is_deeper(@breaths[i].shape, @breaths[i - 1].shape)
  }
  claim if @breaths.last() is some(last) {
    @chest.word == last.new_word and (@answer is none or is_deeper(@chest.shape, last.shape))
  }
  claim is_rounded(@chest.shape)
  // The player is never shown a chest that unused words can't fill.
  claim if @answer is some(answer) { @chest.is_good_breath(@lexicon, answer.ribs, answer.word) }
  // She's awake after a full run, and never before there could have been one.
  claim 0 <= @run <= @breaths.size and @coughs >= 0
  claim if @run >= run_to_wake { @is_awake }
  claim if @is_awake { @breaths.size >= run_to_wake }

// Returns none if the list can't fill that chest.
pub fn Game.start(lexicon: Frozen<Lexicon>, word: Str, shape: Shape, seed: Int) -> Game? {
  require word.size == shape.size and is_rounded(shape)
  claim if result is some(game) { game.breaths.is_empty() and game.answer is not none }

  var rng = random.stream(seed, 0)
  chest = Chest { word, shape, said: [word] }
  answer = try planner.fill(lexicon, chest, edit rng)
  Game { lexicon, seed, chest, answer }
}

// Breathes out. Letters that aren't a word are a cough, which breaks the run, and any other mistake
// is refused at no cost.
pub fn Game.exhale(edit self, ribs: [Text]) -> Verdict {
  require @answer is not none and ribs.size == @chest.word.size
  claim result == old @chest.judge(@lexicon, ribs)
  claim match result {
    :good(word) => @breaths.size == old @breaths.size + 1
      and @breaths[..old @breaths.size] == old @breaths
      and @breaths.last()?.ribs == ribs
      and @chest.word == word
      and @run == old @run + 1
      and @coughs == old @coughs
      and @is_awake == (old @is_awake or @run >= run_to_wake)
    :not_a_word(_) => identical(self, Game { ..old self, run: 0, coughs: old @coughs + 1 })
    :flawed(_, _) | :already_said(_) => identical(self, old self)
  }

  verdict = @chest.judge(@lexicon, ribs)
  if verdict is :good(word) { @breathe(ribs, word) }
  if verdict is :not_a_word(_) {
    @run = 0
    @coughs += 1
  }

  verdict
}

fn Game.breathe(edit self, ribs: [Text], word: Str) {
  proved require @answer is not none and @chest.is_good_breath(@lexicon, ribs, word)

  @breaths.push(Breath { old_word: @chest.word, shape: @chest.shape, ribs, new_word: word })
  @run += 1
  if @run >= run_to_wake { @is_awake = true }

  // A sleeper who has coughed deepens slowly, which leaves room for another run.
  growth = if @coughs > 0 and not @is_awake { 1 } else { 2 }
  var rng = random.stream(@seed, @breaths.size)
  @chest = @chest.after(ribs, word)
  @answer = none
  if planner.deepen(@lexicon, @chest, growth, edit rng) is some(plan) {
    @chest = plan.chest
    @answer = plan.answer
  }
}

// From 0, when she's fast asleep, to `run_to_wake`.
pub fn Game.wakefulness(self) -> Int {
  if @is_awake { run_to_wake } else { @run }
}

// A game ends when no deeper chest can be filled. If that's because the chest is at its deepest,
// she has either `arrived` or `overslept`. If it's for want of words, she's `stranded`.
pub type Stage = asleep | walking | arrived | overslept | stranded

pub fn Game.stage(self) -> Stage {
  claim (result is :asleep | :walking) == (@answer is not none)
  claim if result is :walking | :arrived { @is_awake }
  claim if result is :asleep | :overslept { not @is_awake }

  if @answer is not none {
    return if @is_awake { :walking } else { :asleep }
  }

  if not deeper_shapes(@chest.shape).is_empty() { return :stranded }
  if @is_awake { :arrived } else { :overslept }
}
