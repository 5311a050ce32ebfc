import ./dates { AsOf, Dates, Day }

pub fn day(text: Str) -> Day { dates.parse_day(text) else panic("a test's date is valid") }

pub fn as_of(on: Str, known: Str = "9999-12-31") -> AsOf {
  AsOf { day: day(on), known: day(known) }
}

pub fn permanent(effective: Str, enacted: Str) -> Dates {
  Dates { effective: day(effective), through: none, enacted: day(enacted) }
}

pub fn temporary(effective: Str, through: Str, enacted: Str) -> Dates {
  Dates { effective: day(effective), through: day(through), enacted: day(enacted) }
}
