// Where the games are kept. Each has its own keys, for its moves and for its bench.
import json { Json }
import locale
import storage
import time { Date }
import ./daily { Outing, WalkDate, journal_on }
import ./draft { Draft }
import ./english { Edition }
import ./journal { Journal }
import ./lexicon { Lexicon }
import ./shelf { shelf }
import ./walk { Walk }

// Which of the saved games is meant.
pub type GameId = free | walk(WalkDate)

// How the choice of game is saved. It names no walk while the free game is showing.
data Showing { walk: WalkDate? = none }
Showing is Json

fn Showing.new(id: GameId) -> Showing {
  match id {
    :free => Showing {}
    :walk(date) => Showing { walk: date }
  }
}

fn Showing.id(self) -> GameId {
  if @walk is some(date) { :walk(date) } else { :free }
}

// A list is slow to build, so each is built once, when a game first needs it.
live first_list = Frozen.of(english.built_in_list(:first))
live second_list = Frozen.of(english.built_in_list(:second))

pub fn list_of(edition: Edition) -> Frozen<Lexicon> {
  match edition {
    :first => @first_list
    :second => @second_list
  }
}

pub fn today() -> Date {
  locale.local_date(Clock.now()) else panic("A device knows its own time zone.")
}

// The two handlers hear of what other tabs have done.
pub helper saved_games(on.game_change, on.bench_change) {
  live showing = storage.slot(
    "breathing-elephant-showing",
    Showing {},
    shows_notice: false,
    on.outside_change: on.game_change(),
  )

  // Everyone's first elephant is the same one, whose first breath is an easy one.
  live free_game = storage.slot(
    "breathing-elephant",
    Journal(:elephant, 0),
    shows_notice: false,
    on.outside_change: on.game_change(),
  )

  live free_bench = storage.slot(
    "breathing-elephant-bench",
    Draft {},
    shows_notice: false,
    on.outside_change: on.bench_change(),
  )

  live walks = shelf("breathing-elephant-walk/", on.outside_change: on.game_change())
  live benches = shelf("breathing-elephant-walk-bench/", on.outside_change: on.bench_change())

  // The page has a notice of its own for this, since a slot's would cover the bench.
  pub live has_failed = @showing.has_failed
    or @free_game.has_failed
    or @free_bench.has_failed
    or @walks.has_failed
    or @benches.has_failed

  // These three are about the game that's showing.
  pub live shown = @showing.value.id()
  pub live journal = journal_of(@shown)

  pub live is_unreadable = match @shown {
    :free => @free_game.is_unreadable
    :walk(date) => has_opened(date) and walk_on(date) is none
  }

  // Every walk that has been opened, and can be read. Only a damaged one has to be replayed.
  pub live outings =
    @walks.texts.keys().filter_map(name => outing_on(try WalkDate.of(try Date.parse(name))))

  pub fn journal_of(id: GameId) -> Journal {
    match id {
      :free => @free_game.value
      :walk(date) => walk_on(date)?.journal(date) else journal_on(date)
    }
  }

  pub fn draft_of(id: GameId) -> Draft {
    match id {
      :free => @free_bench.value
      :walk(date) => draft_on(date) else Draft {}
    }
  }

  pub fn set_draft(id: GameId, draft: Draft) {
    match id {
      :free => @free_bench.set(draft)
      :walk(date) => @benches.set("{date}", json.encode(draft))
    }
  }

  // A move is meant for what's drawn. If another tab has moved on from that, and this one hadn't
  // heard, it catches up instead, and this returns false.
  pub fn change(id: GameId, make_move: pure fn(edit Journal)) -> Bool {
    (was_shown, drawn) = (copy @shown, journal_of(id))
    catch_up()
    if @shown != was_shown { return false }

    match id {
      :free => @free_game.change(it => it.move_on_from(drawn, make_move))
      :walk(date) => change_walk(date, drawn, make_move)
    }
  }

  // A walk's first opening is saved, since the streak goes by it.
  pub fn show(id: GameId) {
    catch_up()
    if id is :walk(date) and not has_opened(date) { keep(date, Walk(date, today())) }
    @showing.set(Showing(id))
  }

  fn has_opened(date: Date) -> Bool { @walks.texts.has("{date}") }

  fn walk_on(date: Date) -> Walk? { json.try_decode<Walk>(try @walks.texts.get("{date}")) }

  fn draft_on(date: Date) -> Draft? { json.try_decode<Draft>(try @benches.texts.get("{date}")) }

  fn outing_on(date: Date) -> Outing? {
    walk = try walk_on(date)
    standing =
      walk.noted_standing(date) else walk.replayed_standing(date, list_of(journal_on(date).edition))
    Outing { date, is_on_time: walk.first_opened == date, standing }
  }

  fn change_walk(date: Date, drawn: Journal, make_move: pure fn(edit Journal)) -> Bool {
    walk = walk_on(date) else Walk(date, today())
    var newest = walk.journal(date)
    if not newest.move_on_from(drawn, make_move) { return false }
    keep(date, walk.with_moves(date, newest, list_of(newest.edition)))
    true
  }

  fn keep(date: Date, walk: Walk) { @walks.set("{date}", json.encode(walk)) }

  fn catch_up() {
    @showing.read_again()
    @free_game.read_again()
    @free_bench.read_again()
    @walks.read_again()
    @benches.read_again()
  }
}
