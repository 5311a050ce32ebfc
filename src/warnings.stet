// Points out where a valid file or amendment may not do what its author expects.
import ./blame
import ./dates { AsOf }
import ./render
import ./tree { Address, Parameter }
import ./walk

pub type Warning =
  | overridden
  | hides_later(Address)
  | cuts_short(Address)
  | unchecked_thresholds(path: Text)

pub Warning is Shown {
  fn text(self) -> Text {
    match self {
      :overridden => "another version overrides this one on its first day"
      :hides_later(address) =>
        "this replaces the whole section, with an amendment in it that starts "
          + "or was enacted later: {render.address(address)}"
      :cuts_short(address) => "this cuts short a temporary version: {render.address(address)}"
      :unchecked_thresholds(path) => "{path} isn't a band table, so its thresholds aren't checked"
    }
  }
}

// Warns of each plain section that looks like a band table, unless it already did in `earlier`.
pub fn unchecked_thresholds(parameters: [Parameter], earlier: [Parameter] = []) -> List<Warning> {
  likely_tables(parameters)
    .difference(likely_tables(earlier))
    .map(path => Warning.unchecked_thresholds(path))
}

fn likely_tables(parameters: [Parameter]) -> Set<Text> {
  var found = Set<Text>()
  walk.each_section(parameters, "", (path, kind, members, _) => {
    if kind is :plain and members.count(member => has_threshold(member)) >= 2 { found.add(path) }
  })

  found
}

fn has_threshold(parameter: Parameter) -> Bool {
  parameter.versions.any(
    version => version.body is :section(_, members)
      and members.any(member => member.name == "threshold")
  )
}

// `parameters` already has the amendment `added`, with the amendments that it has taken over.
pub fn find(
  parameters: [Parameter],
  added: Address,
  take taken_over: Set<Address>,
) -> List<Warning> {
  about(parameters, added, blame.for_amendment(parameters, added, taken_over))
}

// The warnings for each provision of an Act, all of which are in `parameters`.
pub fn for_act(parameters: [Parameter], provisions: [Address]) -> Map<Address, List<Warning>> {
  var found = Map<Address, List<Warning>>()
  for index, hidden in blame.for_act(parameters, provisions) {
    found[provisions[index]] = about(parameters, provisions[index], hidden)
  }

  found
}

// `hidden` has the amendments that the new version `added` answers for.
fn about(parameters: [Parameter], added: Address, hidden: Set<Address>) -> List<Warning> {
  var found = List<Warning>()
  first_day = AsOf { day: added.dates.effective, known: dates.last_day }
  if walk.shown_at(parameters, added.path, first_day)?.dates != added.dates {
    found.push(:overridden)
  }

  for inner in hidden {
    is_later = blame.is_scheduled(inner.dates, added.dates)
    found.push(if is_later { :hides_later(inner) } else { :cuts_short(inner) })
  }

  found
}
