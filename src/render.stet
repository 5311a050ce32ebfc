// Writes a view in the syntax of a parameter file.
import ./dates { Dates, day_text }
import ./tree { Address }
import ./view { Node }

pub fn nodes(shown: [Node], indent: Str = "") -> Text {
  var output = ""
  for node in shown {
    if node.holds_nothing() { continue }
    suffix = clauses(node.dates, node.citation)
    output.add(indent + node.name)
    match node.content {
      :value(written) => output.add(" = {written}{suffix}\n")
      :repealed => output.add(" = repealed{suffix}\n")
      :section(kind, members) => {
        output.add("{suffix} {kind.open}\n{nodes(members, indent + "  ")}{indent}{kind.close}\n")
      }
    }
  }

  output
}

// Each clause has a space before it.
pub fn clauses(when: Dates, citation: Text?) -> Text {
  var output = ""
  if when != dates.undated {
    output.add(" from {day_text(when.effective)}")
    if when.through is some(last) { output.add(" through {day_text(last)}") }
    output.add(" enacted {day_text(when.enacted)}")
  }

  if citation is some(quoted) { output.add(" cite {quoted}") }
  output
}

pub fn address(named: Address) -> Text { named.path.join(".") + clauses(named.dates, none) }

// A section with no dates, around `lines`.
pub fn bare_section(name: Str, lines: Str) -> Text {
  "{name} \{\n{lines}".replace("\n", "\n  ") + "\n}"
}
