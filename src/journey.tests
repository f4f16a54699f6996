pub fn day(number: Int) -> Moment { Moment.from_seconds(1_800_000_000) + 24h * number }

pub fn turn(publisher_id: Str, from: Int, to: Int) -> Turn {
  Turn { publisher_id, starts: day(from), ends: day(to) }
}

// Alder has had this since day 0, and Birch and Cedar are waiting. A turn is 10 days, or 13 if it's
// extended.
pub fn with_alder() -> Journey {
  Journey {
    terms: Terms { price: 150.00, days: 10, extra_days: 3 },
    stage: :offered(turn("alder", 0, 10)),
    waiting: ["birch", "cedar"],
  }
}

test "a turn ends at the very moment of its deadline" {
  expect with_alder().turn_at(day(10) - 1us) == turn("alder", 0, 10)
  expect with_alder().turn_at(day(10)) == turn("birch", 10, 20)
}

test "turns follow one another while nobody is looking" {
  later = with_alder().as_of(day(25))
  expect later.stage == :offered(turn("cedar", 20, 30)) and later.waiting.is_empty()
  expect later.past.map(it => it.turn) == [turn("alder", 0, 10), turn("birch", 10, 20)]
}

test "a verse comes back to its writer after the last turn, and stays there" {
  later = with_alder().as_of(day(each(30, 100_000)))
  expect later.stage is :with_writer and later.past.size == 3
  expect later.runs_out(day(31)) is none
}

test "it makes no difference how often a journey is brought up to date" (first: u8, more: u8) {
  (sooner, later) = (day(0) + 3h * first, day(0) + 3h * first + 3h * more)
  expect with_alder().as_of(sooner).as_of(later) == with_alder().as_of(later)
}

test "the forecast gives each waiting publisher a full turn" {
  expect with_alder().forecast(day(4)) == [turn("birch", 10, 20), turn("cedar", 20, 30)]
  expect with_alder().forecast(day(14)) == [turn("cedar", 20, 30)]
  unsent = Journey { ..with_alder(), stage: :with_writer }
  expect unsent.forecast(day(4)) == [turn("birch", 4, 14), turn("cedar", 14, 24)]
}

test "a verse runs out at the end of the last turn, or later by each extension that's left" {
  expect with_alder().runs_out(day(each(0, 14, 29))) == day(30)
  expect with_alder().runs_out_at_latest(day(0)) == day(39)
  expect with_alder().runs_out_at_latest(day(29)) == day(33)
}
