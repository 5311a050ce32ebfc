import random { Rng }
import ./act { Act, Provision }
import ./amend { Amended, Amendment }
import ./bands
import ./dates { AsOf, Dates, Day }
import ./render
import ./syntax
import ./tree { Parameter }
import ./view { Node }

pub fn day(text: Str) -> Day { dates.parse_day(text) else panic("a test's date is valid") }

pub fn as_of(on: Str, known: Str = "9999-12-31") -> AsOf {
  AsOf { day: day(on), known: day(known) }
}

pub fn permanent(effective: Str, enacted: Str) -> Dates {
  Dates { effective: day(effective), through: none, enacted: day(enacted) }
}

pub fn temporary(effective: Str, through: Str, enacted: Str) -> Dates {
  Dates { effective: day(effective), through: day(through), enacted: day(enacted) }
}

pub fn january(date: Int) -> Text { "2020-01-{date.zero_pad(2)}" }

pub fn draw_dates(edit rng: Rng) -> Dates {
  (start, enacted) = (1 + rng.below(5), january(1 + rng.below(3)))
  if rng.below(2) == 0 { return permanent(january(start), enacted) }
  temporary(january(start), january(start + rng.below(3)), enacted)
}

pub fn draw_clauses(edit rng: Rng) -> Text { render.clauses(draw_dates(edit rng), none) }

// `provisions` are all enacted on one day.
pub fn act_of(provisions: [Amendment]) -> Act {
  Act {
    enacted: provisions[0].dates.enacted,
    provisions: provisions.map(amendment => Provision { amendment, line: 1 }),
  }
}

pub fn taken(amended: Amended) -> List<Text> {
  amended.taken_over.map(each => render.address(each))
}

// Whether a file passes the check of its bands.
pub fn is_in_order(source: Str) -> Bool {
  bands.check(syntax.parse(source)) catch bands.BadTable(_) { return false }
  true
}

// Every value in a view, by its path, in order.
pub fn values_in(parameters: [Parameter], at: AsOf) -> Map<Text, Text> {
  Map.of_pairs(leaves(view.resolve(parameters, at), ""))
}

fn leaves(nodes: [Node], prefix: Str) -> List<(Text, Text)> {
  var found = List<(Text, Text)>()
  for node in nodes {
    match node.content {
      :value(written) => found.push((prefix + node.name, written))
      :section(_, members) => found.append(leaves(members, "{prefix}{node.name}."))
      :repealed => {}
    }
  }

  found
}

pub type Whole = Int where 0 <= it <= 12
pub type Zeros = Int where 0 <= it <= 2

pub table Fraction | thousandths: Int {
  zero             | 0
  small            | 5
  twentieth        | 50
  half             | 500
  nearly_one       | 999
}

// An amount, and one of the ways to write it. There are few amounts, so that two are often equal.
pub data Number {
  is_negative: Bool = false,
  whole: Whole,
  fraction: Fraction = :zero,
  leading_zeros: Zeros = 0,
  trailing_zeros: Zeros = 0,
  is_percentage: Bool = false,
}

pub fn Number.thousandths(self) -> Int {
  (@whole * 1000 + @fraction.thousandths) * if @is_negative { -1 } else { 1 }
}

pub Number is Shown {
  fn text(self) -> Text {
    places = if @is_percentage { 1 } else { 3 }
    digits = @thousandths().abs().zero_pad(places + 1)
    var fraction: Text = digits.last_bytes(places)
    while fraction.ends_with("0") { _ = fraction.pop() }
    fraction += "0".repeat(@trailing_zeros)

    var written = if @is_negative { "-" } else { "" }
    written += "0".repeat(@leading_zeros) + digits[..digits.size - places]
    if not fraction.is_empty() { written += ".{fraction}" }
    if @is_percentage { written + "%" } else { written }
  }
}

pub fn keeps_every_byte(source: Str, amended: Str) -> Bool {
  var kept = 0
  for byte in amended.bytes {
    if source.get(kept) == byte { kept += 1 }
  }

  kept == source.size
}
