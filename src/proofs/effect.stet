// What it takes for one day to stand for another, in the sections along a path.
part of effect

spec fn is_on_path(parameters: [Parameter], path: [Text], when: Dates) -> Bool {
  if path.size < 2 { return false }
  index = parameters.find_where(parameter => parameter.name == path[0]) else return false
  any version in parameters[index].versions { is_on_path_in(version, path[1..], when) }
}

spec fn is_on_path_in(version: Version, inner: [Text], when: Dates) -> Bool {
  version.dates == when
    or (version.body is :section(_, members) and is_on_path(members, inner, when))
}

spec fn hosts_on(section: Dates, added: Dates, day: Day) -> Bool {
  not may_hide(section, added) and section.covers(day)
}

spec fn hosts_alike(section: Dates, added: Dates, a: Day, b: Day) -> Bool {
  hosts_on(section, added, a) == hosts_on(section, added, b)
}

spec fn have_same_hosts(
  parameters: [Parameter],
  path: [Text],
  added: Dates,
  a: Day,
  b: Day,
) -> Bool {
  every when: Dates {
    if is_on_path(parameters, path, when) { hosts_alike(when, added, a, b) }
  }
}
