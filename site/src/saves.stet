// Where the games are kept. Each has its own keys, for its moves and for its bench. A game is named
// by its walk's date, or by none if it's the free game.
import json { Json }
import locale
import storage
import time { Date }
import ./daily { Outing, WalkDate, journal_on }
import ./draft { Draft }
import ./english { Edition }
import ./journal { Journal }
import ./lexicon { Lexicon }
import ./shelf { shelf }
import ./walk { Walk }

data Showing { walk: WalkDate? = none }
Showing is Json

// A list is slow to build, so each is built once, when a game first needs it.
live first_list = Frozen.of(english.built_in_list(:first))
live second_list = Frozen.of(english.built_in_list(:second))

pub fn list_of(edition: Edition) -> Frozen<Lexicon> {
  match edition {
    :first => @first_list
    :second => @second_list
  }
}

pub fn today() -> Date {
  locale.local_date(Clock.now()) else panic("A device knows its own time zone.")
}

// The two handlers hear of what other tabs have done.
pub helper saved_games(on.game_change, on.bench_change) {
  live showing = storage.slot(
    "breathing-elephant-showing",
    Showing {},
    shows_notice: false,
    on.outside_change: on.game_change(),
  )

  // Everyone's first elephant is the same one, whose first breath is an easy one.
  live free_game = storage.slot(
    "breathing-elephant",
    Journal(:elephant, 0),
    shows_notice: false,
    on.outside_change: on.game_change(),
  )

  live free_bench = storage.slot(
    "breathing-elephant-bench",
    Draft {},
    shows_notice: false,
    on.outside_change: on.bench_change(),
  )

  live walks = shelf("breathing-elephant-walk/", on.outside_change: on.game_change())
  live benches = shelf("breathing-elephant-walk-bench/", on.outside_change: on.bench_change())

  // The page has a notice of its own for this, since a slot's would cover the bench.
  pub live has_failed = @showing.has_failed
    or @free_game.has_failed
    or @free_bench.has_failed
    or @walks.has_failed
    or @benches.has_failed

  // These three are about the game that's showing.
  pub live date = @showing.value.walk
  pub live journal = journal_of(@date)

  pub live is_unreadable = match @date {
    some(date) => @walks.texts.has("{date}") and walk_on(date) is none
    none => @free_game.is_unreadable
  }

  // Every walk that has been opened, and can be read. Only a damaged one has to be replayed.
  pub live outings =
    @walks.texts.keys().filter_map(name => outing_on(try WalkDate.of(try Date.parse(name))))

  fn outing_on(date: Date) -> Outing? {
    walk = try walk_on(date)
    standing =
      walk.noted_standing(date) else walk.replayed_standing(date, list_of(journal_on(date).edition))
    Outing { date, is_on_time: walk.first_opened == date, standing }
  }

  fn walk_on(date: Date) -> Walk? { json.try_decode<Walk>(try @walks.texts.get("{date}")) }

  pub fn journal_of(game: WalkDate?) -> Journal {
    walk_date = game else return @free_game.value
    walk_on(walk_date)?.journal(walk_date) else journal_on(walk_date)
  }

  pub fn draft_of(game: WalkDate?) -> Draft {
    walk_date = game else return @free_bench.value
    text = @benches.texts.get("{walk_date}") else return Draft {}
    json.try_decode<Draft>(text) else Draft {}
  }

  // A walk's first opening is saved, since the streak goes by it.
  pub fn show(game: WalkDate?) {
    catch_up()
    if game is some(date) and not @walks.texts.has("{date}") { keep(date, Walk(date, today())) }
    @showing.set(Showing { walk: game })
  }

  pub fn set_draft(draft: Draft) {
    match @date {
      some(date) => @benches.set("{date}", json.encode(draft))
      none => @free_bench.set(draft)
    }
  }

  // A move is meant for what's drawn. If another tab has moved on from that, and this one hadn't
  // heard, it catches up instead, and this returns false.
  pub fn change(game: WalkDate?, make_move: pure fn(edit Journal)) -> Bool {
    (drawn_date, drawn) = (copy @date, journal_of(game))
    catch_up()
    if @date != drawn_date { return false }

    walk_date = game else return @free_game.change(it => it.move_on_from(drawn, make_move))
    walk = walk_on(walk_date) else Walk(walk_date, today())
    var newest = walk.journal(walk_date)
    if not newest.move_on_from(drawn, make_move) { return false }
    keep(walk_date, walk.with_moves(walk_date, newest, list_of(newest.edition)))
    true
  }

  fn keep(date: Date, walk: Walk) { @walks.set("{date}", json.encode(walk)) }

  fn catch_up() {
    @showing.read_again()
    @free_game.read_again()
    @free_bench.read_again()
    @walks.read_again()
    @benches.read_again()
  }
}
