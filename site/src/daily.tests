import ./test_helpers/games { replay_of }
import ./test_helpers/walks { january }

// These must never change, whatever editions are added.
test "each date has its puppet, its seed, its first word and the second edition" {
  (day, breed, word) = each(
    (1, Breed.elephant, "rope"),
    (9, Breed.mammoth, "trunk"),
    (11, Breed.calf, "fog"),
    (12, Breed.calf, "owl"),
    (13, Breed.elephant, "moon"),
  )

  journal = journal_on(january(day))
  expect journal == Journal { breed, seed: u32(20_270_100 + day), edition: :second }
  expect replay_of(journal).game.chest.word == word
}

test "a week has two calves, three elephants and two mammoths, from Monday" {
  week = january(11).through(january(17)).map(date => journal_on(date).breed.name)
  expect week.join(" ") == "calf calf elephant elephant elephant mammoth mammoth"
}

fn listed(today: Date) -> Text { last_seven(today).map(date => "{date.day}").join(" ") }

test "the last seven dates run back from today, but not past the first" {
  expect listed(january(11)) == "11 10 9 8 7 6 5"
  expect listed(Date { year: 2028, month: 3, day: 2 }) == "2 1 29 28 27 26 25"
  expect listed(january(3)) == "3 2 1"
  expect listed(Date { year: 2026, month: 12, day: 31 }) == ""
}

test "a link is followed from the first date to today, and is otherwise refused for its reason" {
  today = january(11)
  expect read_link("2027-01-01", today) == :walk(january(1))
  expect read_link("2027-01-11", today) == :walk(today)
  expect read_link("2027-01-12", today) == :still_to_come(january(12))
  expect read_link("2026-12-31", today) is :too_early(_)
  expect read_link(each("2027-02-30", "soon", "", "2027-1-9", "20270109"), today) == :not_a_date
}

// A letter for each date from the 1st: Arrived on time, Late, Slept on, Under way, or a dash.
fn outings_of(month: Str) -> List<Outing> {
  var outings = List<Outing>()
  for at, letter in month.bytes {
    standing: Standing = match letter {
      'A' | 'L' => :arrived(10 + at)
      'S' => :overslept(99)
      'U' => :under_way
      else => continue
    }

    outings.push(Outing { date: january(at + 1), is_on_time: letter != 'L', standing })
  }

  outings.reversed()
}

fn streak_on(day: Int, month: Str) -> Int { streak(outings_of(month), january(day)) }

test streak_on {
  5, ""       => 0
  5, "AAAAA"  => 5
  5, "AAAA-"  => 4
  5, "AAAAU"  => 4
  5, "AAAAS"  => 4
  5, "AAA--"  => 0
  5, "AAA-A"  => 1
  5, "AALAA"  => 2
  5, "AAASA"  => 1
  5, "AAAU-"  => 0
  3, "AAAAAA" => 3
}

test "the best is of the walks that reached the sea, on time or not" {
  expect best(outings_of("")) is none and best(outings_of("SU")) is none
  expect best(outings_of("AALSU")) == 12
}
