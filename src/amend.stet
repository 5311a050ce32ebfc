// Adds an amendment to the source of a parameter file.
import ./bands
import ./dates { AsOf, Dates, Day, day_text }
import ./render
import ./splice { Insertion, Spot }
import ./syntax
import ./tree { Parameter, Version }
import ./values

pub type Names = List<Text> where it.size > 0

// `value` is in the file's syntax, and `citation` is plain text.
pub data Amendment { path: Names, value: Text, dates: Dates, citation: Text? = none }

pub data Refusal { reason: Text }

// Returns the amended source. It's read back and checked, so no amendment can spoil a file.
pub fn amend(source: Str, amendment: Amendment) -> Text {
  before = syntax.parse(source)
  amended = splice.apply(source, plan(source, before, amendment))
  after = syntax.parse(amended) catch e { fail Refusal { reason: e.message } }
  bands.check(after) catch e { fail Refusal { reason: "{e}" } }
  amended
}

// An amendment is written once in each version of its section that it has to take effect in.
fn plan(source: Str, parameters: [Parameter], amendment: Amendment) -> List<Insertion> {
  entry = amendment.entry()
  var insertions = List<Insertion>()
  for day in amendment.days_to_place(parameters) {
    target = amendment.locate(parameters, 0, day)
    insertions.push_unique(
      splice.lay_out(source, spot_by_date(target.versions, amendment.dates), entry)
    )
  }

  insertions
}

// The text to insert.
fn Amendment.entry(self) -> Text {
  name = @path[@path.size - 1]
  value = checked_value("the value", @value.replace("\r\n", "\n"))
  citation = @citation.map(text => checked_value("the citation", values.quoted(text)))
  clauses = render.clauses(@dates, citation)
  if value[0] is '{' | '[' { "{name}{clauses} {value}" } else { "{name} = {value}{clauses}" }
}

fn checked_value(role: Str, text: Str) -> Text {
  syntax.one_value(text) catch e { fail Refusal { reason: "in {role}, {e.message}" } }
}

// A permanent amendment belongs to the section in force on its first day. A temporary one has to
// last for its whole period, during which the section may be replaced.
fn Amendment.days_to_place(self, parameters: [Parameter]) -> List<Day> {
  if not @dates.is_temporary() { return [@dates.effective] }
  history = tree.all_dates(tree.narrowed(parameters, @path)) + [@dates]
  history.flat_map(when => when.turning_days()).filter(day => @dates.covers(day)).sorted()
}

// Follows the path from its name at `depth`, through the sections that the lawmakers knew of.
fn Amendment.locate(self, parameters: [Parameter], depth: Size, day: Day) -> read Parameter {
  from parameters

  reached = @path[..depth + 1].join(".")
  found = parameters.first_where(parameter => parameter.name == @path[depth])
    else fail Refusal { reason: "nothing is named {reached} on {day_text(day)}" }
  if depth + 1 == @path.size { return found }

  if @amended_version(found.versions, day) is some(version)
      and version.body is :section(_, members) {
    return @locate(members, depth + 1, day)
  }

  wanted = if @dates.is_temporary() { "section" } else { "permanent section" }
  fail Refusal {
    reason: "{reached} isn't a {wanted} on {day_text(day)}, as known on {day_text(@dates.enacted)}",
  }
}

// A permanent amendment goes beneath any temporary version, so that it doesn't expire with it.
fn Amendment.amended_version(self, versions: [Version], day: Day) -> read Version? {
  from versions

  eligible = versions.filter(version => @dates.is_temporary() or not version.dates.is_temporary())
  chosen = eligible[try tree.in_force(eligible, AsOf { day, known: @dates.enacted })]
  versions.first_where(version => version.dates == chosen.dates)
}

// Versions are kept in order of their first days, and then of their enactment.
fn spot_by_date(versions: [Version], added: Dates) -> Spot {
  earlier = versions.last_where(
    version => (version.dates.effective, version.dates.enacted) <= (added.effective, added.enacted)
  )
  if earlier is some(version) { :after(version.span) } else { :before(versions[0].span) }
}
