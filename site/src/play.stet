// The page's state, and the moves that change it. What's said of them is in wording.stet.
import widgets/toasts
import ./baskets
import ./breeds { Breed }
import ./chest { Flaw }
import ./damage { damage_to }
import ./draft { Draft }
import ./english { newest_edition }
import ./game { Breath }
import ./hints { Hint, next_hint }
import ./journal { Journal }
import ./own_word
import ./replay { Replay }
import ./route
import ./saves { GameId, list_of, saved_games }
import ./score { HintedPlace }
import ./sound
import ./tally
import ./way_back
import ./way_on { ribs_are_way_on }
import ./wording { Remark }

live games = saved_games(on.game_change: forget_last_move(), on.bench_change: @reply = none)

pub live shown = @games.shown
pub live outings = @games.outings
pub live has_failed_to_save_game = @games.has_failed

live lexicon = list_of(@games.journal.edition)
live replay = Replay(@games.journal, @lexicon)
pub live game = @replay.game
pub live breed = @games.journal.breed
pub live hints = @games.journal.hints
pub live coughs = tally.coughs(@games.journal, @game)
pub live own_ribs = @replay.own_ribs
pub live scorecard = tally.scorecard(@games.journal, @replay)
pub live points = @scorecard?.score()
pub live is_over = @game.answer is none
pub live has_no_way_on = way_on.has_no_way_on(@games.journal, @game)
pub live country = route.country(@game, @replay.strides)
pub live dealt = baskets.deal(@game)
live given_up = way_on.words_given_up(@games.journal, @game)
live hinted_places = tally.hinted_places(@games.journal, @game)

pub live damage = damage_to(@games.journal, @replay, @games.is_unreadable)

// What's in each place of the chest so far.
pub live ribs = @games.draft_of(@shown).ribs_for(@game)
pub live flaws = List.filled_by(@ribs.size, place => @game.chest.flaw(@lexicon, @ribs, place))
live is_bench_empty = @ribs.all(rib => rib.is_empty())

// Whether a new game would throw away something that the player could carry on with.
pub live is_free_game_under_way = {
  journal = @games.journal_of(:free)
  free = if @shown == :free { @game } else { Replay(journal, list_of(journal.edition)).game }
  match free.stage() {
    :asleep | :walking =>
      not free.breaths.is_empty() or @games.draft_of(:free).ribs_for(free).any(rib => rib != "")
    :out_of_breath => true
    :arrived | :overslept => false
  }
}

// What the bench says of the last thing that the player did.
var reply: Text? = none

// What she's doing in answer to a move. It's only for show, since the move has already been saved.
pub type Gesture = exhale(Breath) | cough(letters: Text)
pub var gesture: Gesture? = none
pub var gestures_made = 0

pub live message = @reply else first_mistake() else words_for(@advice)
live advice: Remark = if @flaws.all(flaw => flaw is none) { :filled } else { :unfilled }

fn words_for(remark: Remark) -> Text {
  if @has_no_way_on { wording.with_no_way_on(remark) } else { wording.about(remark) }
}

fn say(remark: Remark) { @reply = words_for(remark) }

pub fn is_hinted(place: Int) -> Bool {
  @hinted_places.has(HintedPlace { word: @game.chest.word, place })
}

// A rib that's only unfinished isn't a mistake yet.
pub fn is_mistake(flaw: Flaw?) -> Bool { flaw is some(it) and it is not :empty | :too_short }

fn first_mistake() -> Text? { trouble_with(try @flaws.find_where(is_mistake)) }

fn trouble_with(place: Int) -> Text? {
  wording.about_flaw(@game.chest, @ribs[place], place, try @flaws[place])
}

pub fn explain(place: Int) { @reply = trouble_with(place) }

pub fn set_rib(place: Int, text: Str) {
  var changed = copy @ribs
  changed[place] = text
  put_on_bench(changed)
  @reply = none
  if @flaws[place] is none { sound.rib(place) }
}

fn put_on_bench(new_ribs: [Text]) { @games.set_draft(@shown, Draft.of(@game, new_ribs)) }

pub fn hint() {
  Hint { place, rib } = next_hint(@game, @given_up, @ribs) else return say(why_no_hint())
  hinted = HintedPlace { word: @game.chest.word, place }
  if not save(@shown, it => it.add_hint(hinted)) { return }
  set_rib(place, rib)
  say(:hinted(Hint { place, rib }))
}

// While there's a way on, a dead end always gets a hint, so it needn't be looked for again.
fn why_no_hint() -> Remark {
  is_dead_end = @has_no_way_on and not ribs_are_way_on(@game, @given_up, @ribs)
  if is_dead_end { :dead_end_on_bench } else { :no_hint_needed }
}

pub fn exhale() {
  // The second half of a double click finds an empty chest, which isn't worth a complaint.
  is_echo = @gesture is some(:exhale(_)) and @is_bench_empty
  if @is_over or is_echo { return }

  (tried, before) = (copy @ribs, copy @game)
  verdict = @game.chest.judge(@lexicon, tried)
  if verdict is :good(_) | :not_a_word(_) {
    // Trying the very same ribs again is still the one mistake.
    is_saved = save(@shown, it => if it.exhales.last() != tried { it.exhales.push(copy tried) })
    if not is_saved { return }
  }

  match verdict {
    :good(_) => breathe(before.is_awake)
    :not_a_word(letters) => cough(letters)
    :flawed(_, _) | :already_said(_) => {}
  }

  say(:exhaled(before, @game, tried, verdict))
}

fn breathe(was_awake: Bool) {
  breath = @game.breaths.last() else panic("A good breath was just saved.")
  perform(:exhale(breath), 2.6s)
  sound.exhale(breath.ribs.size)
  if @game.is_awake != was_awake or @game.stage() == :arrived { sound.trumpet() }
}

fn cough(letters: Str) {
  perform(:cough(letters), 1.2s)
  sound.cough()
}

pub fn take_back() {
  list = copy @lexicon
  last = copy @game.breaths.last() else panic("Only a breath can leave her with no way on.")
  if not save(@shown, it => _ = way_back.take_back(edit it, list)) { return }
  forget_last_move()
  put_on_bench(last.ribs)
  say(:took_back(last.new_word))
}

pub fn start(next_breed: Breed) { replace_free_game(Journal(next_breed, new_seed())) }

// Fails with the reason, if the word is turned down.
pub fn start_at(typed: Str) {
  replace_free_game(own_word.journal_for(typed, list_of(newest_edition), new_seed()))
}

fn new_seed() -> u32 { u32(Random.below(1_000_000_000)) }

fn replace_free_game(fresh: Journal) {
  if save(:free, it => it = copy fresh) { show(:free) }
}

// Shows a game as it was left.
pub fn show(id: GameId) {
  @games.show(id)
  forget_last_move()
}

// Returns false if the move wasn't made, because this tab had fallen behind.
fn save(id: GameId, make_move: pure fn(edit Journal)) -> Bool {
  is_made = @games.change(id, make_move)
  if not is_made { toasts.show(wording.caught_up) }
  is_made
}

action perform(next: Gesture, time: Duration) {
  restart if running

  @gesture = next
  @gestures_made += 1
  await sleep(time)
  @gesture = none
}

fn forget_last_move() {
  @gesture = none
  @reply = none
}
