// Adds an amendment to the source of a parameter file.
import ./bands
import ./dates { AsOf, Dates, Day, day_text }
import ./effect
import ./history
import ./later
import ./placement { Section }
import ./planner { Plan }
import ./render
import ./splice { Insertion, Spot }
import ./syntax
import ./tree { Address, Parameter, Scope, Span, Version }
import ./values
import ./view
import ./walk

pub type Names = List<Text> where it.size > 0

// `value` is in the file's syntax, and `citation` is plain text.
pub data Amendment {
  path: Names,
  value: Text,
  dates: Dates,
  citation: Text? = none,
  may_add_names: Bool = false,  // Without this, a mistyped path would quietly amend nothing.
}

pub fn Amendment.address(self) -> Address { Address { path: @path, dates: @dates } }

pub data Refusal { reason: Text }

// The amended source, with the trees that were read from the old one and from it, and the later
// amendments that the new version has taken over.
pub data Amended {
  text: Text,
  before: List<Parameter>,
  after: List<Parameter>,
  taken_over: Set<Address> = Set(),
  already_recorded: Set<Address> = Set(),  // An Act's provisions that didn't have to be written.
}

// The amended source is read back and checked, so no amendment can spoil a file.
pub fn amend(source: Str, amendment: Amendment) -> Amended {
  claim if succeeds { splice.only_adds(source, result.text) }

  // Whoever asks what was known before the enactment gets the same tree from either text.
  claim if succeeds {
    syntax.parse(source) returns original
      and syntax.parse(result.text) returns updated
      and every at: AsOf {
        if at.known < amendment.dates.enacted { view.seen(updated, at) == view.seen(original, at) }
      }
  }

  // Nor does it change a view before it starts or after it expires, or any other path in any view.
  claim if succeeds {
    syntax.parse(source) returns original
      and syntax.parse(result.text) returns updated
      and history.keeps_the_rest(original, updated, Set.of([amendment.address()]))
  }

  // It shows as it was given, in every view that its dates cover, unless something may hide it. The
  // amendments that it takes over only change that at their own paths, and where they apply.
  claim if succeeds {
    insert(source, amendment) returns inserted
      and amendment.version() returns added
      and syntax.parse(result.text) returns updated
      and history.keeps_the_rest(inserted.after, updated, result.taken_over)
      and (if result.taken_over.size == 0 { updated == inserted.after })
      and every at: AsOf {
        if tree.is_candidate(amendment.dates, at) {
          effect.takes_effect(inserted.after, amendment.path, added, at)
        }
      }
  }

  // Those are all inside it, and none was enacted before it.
  claim if succeeds {
    every taken in result.taken_over {
      taken.path.size > amendment.path.size
        and history.leads_to(amendment.path, taken.path)
        and taken.dates.enacted >= amendment.dates.enacted
    }
  }

  claim if succeeds {
    syntax.parse(result.text) returns updated
      and every at: AsOf { bands.all_tables_rise(view.seen(updated, at)) }
  }

  as_given = insert(source, amendment)
  spec given_text = as_given.text
  amended = take_over(as_given, amendment.address())
  proof splice.adding_twice(source, given_text, amended.text)
  if not history.only_differ_at(amended.before, amended.after, Set.of([amendment.address()])) {
    panic("an amendment only adds versions that have its path and its dates")
  }

  bands.check(amended.after) catch e { fail amended.refusal_for(e) }
  amended
}

// Writes the amendment just as it was given.
fn insert(source: Str, amendment: Amendment) -> Amended {
  before = syntax.parse(source)

  // Mending a refused file would turn its refusals into answers, for earlier days of knowledge too.
  bands.check(before)

  text = splice.apply(source, plan(source, before, amendment))
  after = read_back(text)
  if not effect.is_placed(after, amendment.path, amendment.version()) {
    panic("an amendment is written where it takes effect")
  }

  Amended { text, before, after }
}

// Copies into the version that was inserted the amendments that were enacted after it.
fn take_over(take inserted: Amended, added: Address) -> Amended {
  Plan { insertions, outcome } = plan_takeover(inserted.text, inserted.after, added)
  if not outcome.obstacles.is_empty() {
    fail Refusal { reason: outcome.obstacles.values().join("\n") }
  }

  if outcome.taken.is_empty() { return inserted }
  text = splice.apply(inserted.text, insertions)
  after = read_back(text)
  are_later = outcome.taken.all(
    taken => taken.is_inside(added.path) and taken.dates.enacted >= added.dates.enacted
  )
  if not are_later or not history.only_differ_at(inserted.after, after, outcome.taken) {
    panic("a section only gains the later amendments that it takes over")
  }

  Amended { text, before: take inserted.before, after, taken_over: outcome.taken }
}

// `parameters` is read from `source`, which already has the new version `added`.
fn plan_takeover(source: Str, parameters: [Parameter], added: Address) -> Plan {
  candidates = walk.origins(parameters, added.path, added.dates.enacted)
  if candidates.is_empty() { return Plan {} }

  planner.plan(source, parameters, later.find(source, parameters, added, candidates))
}

// Names the amendments that were taken over and may have put the table out of order.
pub fn Amended.refusal_for(self, fault: bands.BadTable) -> Refusal {
  table = syntax.split_path(fault.path)
  suspects = @taken_over.keys().filter(
    taken => taken.is_inside(table)
      and taken.dates.applies(fault.at)
      and taken.dates.enacted == fault.at.known
  )
  lines = suspects.map(taken => "\nthe table takes over {render.address(taken)}")
  Refusal { reason: "{fault}{lines.join("")}" }
}

pub fn read_back(written: Str) -> List<Parameter> {
  syntax.parse(written) catch e { fail Refusal { reason: e.message } }
}

// An amendment is written once in each version of its section that it has to take effect in.
fn plan(source: Str, parameters: [Parameter], amendment: Amendment) -> List<Insertion> {
  if amendment.path.size > syntax.depth_limit { fail Refusal { reason: syntax.too_deep } }
  if amendment.path.first_where(name => not syntax.is_name(name)) is some(name) {
    fail Refusal { reason: "{values.quoted(name)} can't be a name" }
  }

  root = placement.whole_file(parameters)
  var placements = List<Placement>()
  for day in placement.days_to_place(parameters, amendment.address()) {
    placed = amendment.place(root, day)
    if placements.all(other => other.section != placed.section) { placements.push(placed) }
  }

  placements.map(placed => splice.lay_out(source, placed.spot, placed.entry))
}

// The text to insert, with a section around it for each name of the path from `depth` on. These
// have no dates, so that later amendments can add to them for any day.
fn Amendment.entry(self, depth: Size) -> Text {
  // Each section indents all that's inside it, so a longer path would cost a lot to refuse later.
  proved require @path.size <= syntax.depth_limit

  var lines = @version_text()
  for name in reverse @path[depth..@path.size - 1] { lines = render.bare_section(name, lines) }

  lines
}

pub fn Amendment.version_text(self) -> Text {
  name = @path[@path.size - 1]
  value = checked_value("the value", @value.replace("\r\n", "\n")).written
  citation = @citation.map(text => checked_value("the citation", values.quoted(text)).written)
  clauses = render.clauses(@dates, citation)
  if value[0] is '{' | '[' { "{name}{clauses} {value}" } else { "{name} = {value}{clauses}" }
}

// What the inserted text has to read back as.
pub fn Amendment.version(self) -> Version {
  body = checked_value("the value", @value).body
  Version { dates: @dates, citation: @citation.map(text => values.quoted(text)), body }
}

fn checked_value(role: Str, text: Str) -> syntax.Value {
  syntax.one_value(text) catch e { fail Refusal { reason: "in {role}, {e.message}" } }
}

data Placement { section: Span?, spot: Spot, entry: Text }

// Follows the path through the sections that the lawmakers knew of.
fn Amendment.place(self, section: Section, day: Day) -> Placement {
  proved require @path.size <= syntax.depth_limit

  depth = section.scopes.size
  reached = @path[..depth + 1].join(".")
  found = section.members.first_where(member => member.name == @path[depth]) else {
    if not @may_add_names {
      fail Refusal { reason: "nothing is named {reached} on {day_text(day)}; --new would add it" }
    }

    entry = @entry(depth)
    spot = section.spot_for_new(read_back(entry)[0], AsOf { day, known: @dates.enacted })
    return Placement { section: section.span, spot, entry }
  }

  if depth + 1 == @path.size {
    spot = placement.spot_by_date(found.versions, @dates)
    return Placement { section: section.span, spot, entry: @entry(depth) }
  }

  if placement.amended_version(found.versions, @dates, day) is some(index)
      and section.enter(Scope { parameter: found, index }) is some(inner) {
    return @place(inner, day)
  }

  fail Refusal { reason: placement.no_section(@path[..depth + 1], @dates, day) }
}
