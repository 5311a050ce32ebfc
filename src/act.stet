// Reads an Act. Its clauses, values and comments are those of a parameter file.
//
//   act       = clause+ ";"? provision+
//   provision = "new"? PATH clause* ("=" value | "{" version* "}" | "[" version* "]") clause* ";"?
//
// A provision's clause may only start a line that's indented further than the provision's first.
import scan { Scanner }
import ./amend { Amendment, Names }
import ./dates { Dates, Day }
import ./syntax { Clauses }
import ./tree { Address }
import ./values

const path_bytes = ascii_set_where(c => syntax.name_bytes.has(c) or c == '.')

pub data Act { enacted: Day, provisions: List<Provision> }
  where provisions.all(each => each.amendment.dates.enacted == enacted)

// `line` is where it starts in the Act.
pub data Provision { amendment: Amendment, line: Size }

pub fn Act.addresses(self) -> List<Address> { @provisions.map(each => each.amendment.address()) }

pub fn parse(source: Str) -> Act {
  var input = syntax.scanner(source)
  _ = input.eat("\u{feff}")
  _ = input.skip_to_token()
  head_start = input.offset()
  var head = Clauses { barred: "through" }
  syntax.parse_clauses(edit input, edit head)
  enacted = head.enacted else fail input.error_at(head_start, "an Act's head needs `enacted`")
  _ = input.eat_token(";")

  var provisions = List<Provision>(), line: Size = 1, counted: Size = 0
  while input.skip_to_token() is not none or provisions.is_empty() {
    line += source[counted..input.offset()].count("\n")
    counted = input.offset()
    provisions.push(Provision { amendment: parse_provision(edit input, head, enacted), line })
  }

  new_paths =
    Set.of(provisions.filter(each => each.amendment.may_add_names).map(each => each.amendment.path))
  for edit each in provisions {
    each.amendment.may_add_names = new_paths.has(each.amendment.path)
  }

  Act { enacted, provisions }
}

fn parse_provision(edit input: Scanner, head: Clauses, enacted: Day) -> Amendment {
  start = input.offset()
  may_add_names = eat_new(edit input)
  path = parse_path(edit input)
  var own = Clauses { barred: "enacted", provision_start: start }
  syntax.parse_up_to_value(edit input, edit own)
  value = syntax.parse_value(edit input).written
  syntax.parse_clauses(edit input, edit own)
  _ = input.eat_token(";")

  effective = own.effective
    else head.effective
    else fail input.error_at(start, "{path.join(".")} needs `from`, since the Act's head has none")
  if own.through is some(last) and last < effective {
    fail input.error_at(start, "for {path.join(".")}, `through` is before `from`")
  }

  cited = [head.citation, own.citation].filter_map(quoted => values.unquoted(try quoted))
  Amendment {
    path,
    value,
    dates: Dates { effective, through: own.through, enacted },
    citation: if cited.is_empty() { none } else { cited.join(" ") },
    may_add_names,
  }
}

// Unless a path follows it, `new` is a path itself.
fn eat_new(edit input: Scanner) -> Bool {
  var ahead = copy input
  if not ahead.eat_keyword("new", path_bytes) { return false }
  if not syntax.is_name(ahead.eat_word(syntax.name_bytes)) { return false }
  input.eat("new")
}

fn parse_path(edit input: Scanner) -> Names {
  _ = input.skip_to_token()
  var offset = input.offset()
  names = syntax.split_path(input.eat_while(path_bytes))
  for name in names {
    if not syntax.is_name(name) { fail input.error_at(offset, "expected a name") }
    offset += name.size + 1
  }

  names
}
