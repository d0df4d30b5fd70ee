// Which game each date has, and what a player's walks add up to.
import json { Json }
import time { Date }
import ./breeds { Breed }
import ./english { Edition }
import ./journal { Journal }

pub const first_date = Date { year: 2027, month: 1, day: 1 }

pub type WalkDate = Date where it >= first_date

// From 1 for Monday to 7 for Sunday.
table breed_on(weekday: Int) -> Breed {
  1..=2 => :calf
  3..=5 => :elephant
  else  => :mammoth
}

// This isn't the newest edition, since a date's walk must never change. A later one may only be
// given to dates that are still to come, everywhere, when it's released.
const edition_of_walks = Edition.second

// The date's game, before any move.
pub fn journal_on(date: Date) -> Journal {
  claim result.seed == date.year * 10_000 + date.month * 100 + date.day
  claim (result.breed == :calf) == (date.weekday() <= 2)
  claim (result.breed == :mammoth) == (date.weekday() >= 6)
  claim result == Journal { breed: result.breed, seed: result.seed, edition: :second }

  seed = u32(date.year * 10_000 + date.month * 100 + date.day)
  Journal { breed: breed_on(date.weekday()), seed, edition: edition_of_walks }
}

// Today and the six dates before it, from the latest back, leaving out any that have no walk.
pub fn last_seven(today: Date) -> List<WalkDate> {
  [0, 1, 2, 3, 4, 5, 6].filter_map(ago => WalkDate.of(try today.plus_days(-ago)))
}

// What the `day` in a link asks for.
pub type Link = walk(WalkDate) | still_to_come(Date) | too_early(Date) | not_a_date

pub fn read_link(day: Str, today: Date) -> Link {
  claim match Date.parse(day) {
    some(date) => (result is :walk(it) and it == date) == (first_date <= date <= today)
      and (result == :too_early(date)) == (date < first_date)
      and (result == :still_to_come(date)) == (date >= first_date and date > today)
    none => result == :not_a_date
  }

  asked = Date.parse(day) else return :not_a_date
  date = WalkDate.of(asked) else return :too_early(asked)
  if date > today { :still_to_come(date) } else { :walk(date) }
}

// How a walk that has been opened stands. One that has ended has its score.
pub type Standing = under_way | arrived(Int) | overslept(Int)
Standing is Json

// `is_on_time` is whether the walk was first opened on its own date.
pub data Outing { date: Date, is_on_time: Bool, standing: Standing }

spec fn is_kept_up(outings: [Outing], day: Int) -> Bool {
  any outing in outings {
    outing.date.day_number() == day and outing.is_on_time and outing.standing is :arrived(_)
  }
}

pub fn streak(outings: [Outing], today: Date) -> Int {
  spec last = today.day_number() - Int(not is_kept_up(outings, today.day_number()))
  claim result >= 0 and not is_kept_up(outings, last - result)
  claim every day in last - result + 1..=last { is_kept_up(outings, day) }

  var days = Set<Int>()
  for at, outing in outings {
    invariant every day: Int { days.has(day) == is_kept_up(outings[..at], day) }

    if outing.is_on_time and outing.standing is :arrived(_) { days.add(outing.date.day_number()) }
  }

  end = if days.has(today.day_number()) { today.day_number() } else { today.day_number() - 1 }
  var length = 0
  while days.has(end - length) { length += 1 }

  length
}

// There's none until a walk has reached the sea.
pub fn best(outings: [Outing]) -> Int? {
  claim if result is some(points) {
    any outing in outings { outing.standing == :arrived(points) }
  }

  claim every outing in outings {
    if outing.standing is :arrived(points) { result is some(highest) and points <= highest }
  }

  outings
    .filter_map(outing => if outing.standing is :arrived(points) { some(points) } else { none })
    .max()
}
