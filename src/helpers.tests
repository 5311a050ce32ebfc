import ./dates { AsOf, Dates, Day }
import ./tree { Parameter }
import ./view { Node }

pub fn day(text: Str) -> Day { dates.parse_day(text) else panic("a test's date is valid") }

pub fn as_of(on: Str, known: Str = "9999-12-31") -> AsOf {
  AsOf { day: day(on), known: day(known) }
}

pub fn permanent(effective: Str, enacted: Str) -> Dates {
  Dates { effective: day(effective), through: none, enacted: day(enacted) }
}

pub fn temporary(effective: Str, through: Str, enacted: Str) -> Dates {
  Dates { effective: day(effective), through: day(through), enacted: day(enacted) }
}

pub fn january(date: Int) -> Text { "2020-01-{date.zero_pad(2)}" }

// Every value in a view, by its path, in order.
pub fn values_in(parameters: [Parameter], at: AsOf) -> Map<Text, Text> {
  Map.of_pairs(leaves(view.resolve(parameters, at), ""))
}

fn leaves(nodes: [Node], prefix: Str) -> List<(Text, Text)> {
  var found = List<(Text, Text)>()
  for node in nodes {
    match node.content {
      :value(written) => found.push((prefix + node.name, written))
      :section(_, members) => found.append(leaves(members, "{prefix}{node.name}."))
      :repealed => {}
    }
  }

  found
}
