// One elephant, from her first breath to her last. The brief's rules are claims on these types.
import random
import ./chest { Chest, Verdict }
import ./lexicon { Lexicon }
import ./planner { Answer, can_deepen, can_fill, is_nearest }
import ./shape { Shape, can_follow, deeper_shapes, is_deepest, is_rounded, room_left }

pub const run_to_wake = 4

// A good breath.
pub type Breath {
  pub readonly old_word: Text,
  pub readonly shape: Shape,
  pub readonly ribs: List<Text>,
  pub readonly new_word: Text,
}
  claim @old_word.size == @ribs.size == @new_word.size == @shape.size
  // The ribs follow the shape. Their first letters spell the old word, and their last the new.
  claim every place, rib in @ribs {
    rib.size == @shape[place]
      and rib[0] == @old_word[place]
      and rib[rib.size - 1] == @new_word[place]
  }

// `answer` is one way to fill the chest, and is none once the game is over. `run` counts the good
// breaths since the last cough. `felt_coughs` are those that break her run and slow her chest. That
// leaves out any at a chest that she was taken back from, so the player's count is in tally.stet.
pub type Game {
  pub readonly lexicon: Frozen<Lexicon>,
  pub readonly seed: Int,
  pub readonly chest: Chest,
  pub readonly answer: Answer?,
  pub readonly breaths: List<Breath> = [],
  pub readonly run: Int = 0,
  pub readonly felt_coughs: Int = 0,
  pub readonly is_awake: Bool = false,
}
  // Every rib and every new word is in the list.
  claim every breath in @breaths {
    @lexicon.knows(breath.new_word) and every rib in breath.ribs { @lexicon.knows(rib) }
  }
  // No rib is used twice, in one breath or in two.
  claim every breath in @breaths {
    every place, rib in breath.ribs {
      every earlier in 0..place { breath.ribs[earlier] != rib }
    }
  }
  claim every later, breath in @breaths {
    every earlier in 0..later {
      every rib in @breaths[earlier].ribs { not breath.ribs.has(rib) }
    }
  }
  claim every breath in @breaths {
    every rib in breath.ribs { @chest.used.has(rib) }
  }
  // Nothing but those ribs is ever refused as used.
  claim @chest.used == @breaths.flat_map(breath => breath.ribs)
  // Each word that she breathes out is a new one, and no other word is refused as old.
  claim @chest.said == @breaths.map(breath => breath.old_word) + [@chest.word]
  claim every later, breath in @breaths {
    every earlier in 0..=later { breath.new_word != @breaths[earlier].old_word }
  }
  // Each breath takes in the word that the one before let out, and has a deeper chest, in which no
  // rib has gained more than two letters.
  claim every i in 1..@breaths.size {
    @breaths[i].old_word == @breaths[i - 1].new_word
      and can_follow(@breaths[i].shape, @breaths[i - 1].shape)
  }
  claim if @breaths.last() is some(last) {
    @chest.word == last.new_word
      and if @answer is none {
        @chest.shape == last.shape
      } else {
        can_follow(@chest.shape, last.shape)
      }
  }
  claim is_rounded(@chest.shape)
  // The player is never shown a chest that unused, familiar words can't fill.
  claim if @answer is some(answer) { answer.fills(@lexicon, @chest) }
  // The hints don't leave her out of breath, if there's a word that's sure not to.
  claim if @answer is some(answer) { answer.is_safest(@lexicon, @chest) }
  // The game never ends while there's a next chest that they can.
  claim if @answer is none { not @breaths.is_empty() and not can_deepen(@lexicon, @chest) }
  // She's awake after a full run, and never before there could have been one.
  claim 0 <= @run <= @breaths.size and @felt_coughs >= 0
  claim if @run >= run_to_wake { @is_awake }
  claim if @is_awake { @breaths.size >= run_to_wake }

// Returns none if the list can't fill that chest.
pub fn Game.start(lexicon: Frozen<Lexicon>, word: Str, shape: Shape, seed: Int) -> Game? {
  require word.size == shape.size and is_rounded(shape)
  spec first = Chest { word, shape, said: [word] }
  claim (result is not none) == can_fill(lexicon, first)
  claim if result is some(game) {
    game.answer is not none
      and identical(game, Game { lexicon, seed, chest: first, answer: game.answer })
  }

  var rng = random.stream(seed, 0)
  chest = Chest { word, shape, said: [word] }
  answer = try planner.fill(lexicon, chest, edit rng)
  Game { lexicon, seed, chest, answer }
}

// Breathes out. Letters that aren't a word are a cough, which breaks the run, and any other mistake
// is refused at no cost.
pub fn Game.exhale(edit self, ribs: [Text]) -> Verdict {
  require @answer is not none and ribs.size == @chest.word.size
  claim result == old @chest.judge(@lexicon, ribs)
  claim match result {
    :good(word) => @breaths.size == old @breaths.size + 1
      and @breaths[..old @breaths.size] == old @breaths
      and @breaths.last()?.ribs == ribs
      and @breaths.last()?.old_word == old @chest.word
      and @breaths.last()?.shape == old @chest.shape
      and @chest.word == word
      and @run == old @run + 1
      and @felt_coughs == old @felt_coughs
      and @is_awake == (old @is_awake or @run >= 4)
    :not_a_word(_) =>
      identical(self, Game { ..old self, run: 0, felt_coughs: old @felt_coughs + 1 })
    :flawed(_, _) | :already_said(_) => identical(self, old self)
  }

  claim identical(@lexicon, old @lexicon) and @seed == old @seed

  // The chest gains two letters, or one if she has coughed and still sleeps, as near as words
  // allow.
  claim if result is :good(_) and @answer is not none {
    is_nearest(
      @lexicon,
      Chest { ..@chest, shape: old @chest.shape },
      @chest.shape,
      if @is_awake or @felt_coughs == 0 { 2 } else { 1 },
    )
  }

  // Once it's too late, no move wakes her. Nor would taking back the breath that ended the game.
  claim if old @is_too_late() { @is_too_late() and not @is_awake }
  claim if @answer is none and @is_too_late() { old @is_too_late() }

  verdict = @chest.judge(@lexicon, ribs)
  if verdict is :good(word) { @breathe(ribs, word) }
  if verdict is :not_a_word(_) {
    @run = 0
    @felt_coughs += 1
  }

  verdict
}

fn Game.breathe(edit self, ribs: [Text], word: Str) {
  proved require @answer is not none and @chest.is_good_breath(@lexicon, ribs, word)

  @breaths.push(Breath { old_word: @chest.word, shape: @chest.shape, ribs, new_word: word })
  @run += 1
  if @run >= run_to_wake { @is_awake = true }

  // A sleeper who has coughed deepens slowly, which leaves room for another run.
  growth = if @felt_coughs > 0 and not @is_awake { 1 } else { 2 }
  var rng = random.stream(@seed, @breaths.size)
  @chest = @chest.after(ribs, word)
  @answer = none
  if planner.deepen(@lexicon, @chest, growth, edit rng) is some(plan) {
    prove room_left(plan.chest.shape) < room_left(@chest.shape)
    @chest = plan.chest
    @answer = plan.answer
  }
}

// From 0, when she's fast asleep, to `run_to_wake`.
pub fn Game.wakefulness(self) -> Int {
  claim 0 <= result <= run_to_wake and (result == run_to_wake) == @is_awake
  claim @is_awake or result == @run

  if @is_awake { run_to_wake } else { @run }
}

// The most breaths left are one for this chest, unless the game has ended with it, and one for each
// letter that it has yet to gain.
pub fn Game.is_too_late(self) -> Bool {
  most_breaths_left = Int(@answer is not none) + room_left(@chest.shape)
  not @is_awake and @run + most_breaths_left < run_to_wake
}

// A game ends when no deeper chest can be filled. If that's because the chest is at its deepest,
// she has either `arrived` or `overslept`. If it's after a dead end, she's `out_of_breath`.
pub type Stage = asleep | walking | arrived | overslept | out_of_breath

pub fn Game.stage(self) -> Stage {
  claim (result is :asleep | :walking) == (@answer is not none)
  claim if result is :walking | :arrived { @is_awake }
  claim if result is :asleep | :overslept { not @is_awake }
  claim if result is :arrived | :overslept { is_deepest(@chest.shape) }
  claim if result is :out_of_breath {
    not is_deepest(@chest.shape) and not can_deepen(@lexicon, @chest)
  }

  if @answer is not none {
    return if @is_awake { :walking } else { :asleep }
  }

  if not deeper_shapes(@chest.shape).is_empty() { return :out_of_breath }
  if @is_awake { :arrived } else { :overslept }
}
