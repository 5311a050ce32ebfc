// Why leaving out later enactments changes no earlier view.
part of history

// What `known_before` returns.
spec fn past(parameters: [Parameter], day: Day) -> [Parameter] {
  claim result.size <= parameters.size

  last = parameters.last() else return []
  earlier = past(parameters[..parameters.size - 1], day)
  versions = past_versions(last.versions, day)
  if versions.any(version => has_content(version)) {
    earlier + [Parameter { name: last.name, versions }]
  } else {
    earlier
  }
}

spec fn past_versions(versions: [Version], day: Day) -> [Version] {
  claim result.size <= versions.size

  last = versions.last() else return []
  earlier = past_versions(versions[..versions.size - 1], day)
  if last.dates.enacted < day { earlier + [past_version(last, day)] } else { earlier }
}

spec fn past_version(version: Version, day: Day) -> Version {
  body: Body = match version.body {
    :section(kind, members) => :section(kind, past(members, day))
    else => version.body
  }

  Version { dates: version.dates, citation: version.citation, body }
}

proof fn past_looks_the_same(parameters: [Parameter], day: Day, at: AsOf) {
  require at.known < day
  claim seen(past(parameters, day), at) == seen(parameters, at)

  last = parameters.last() else return
  past_looks_the_same(parameters[..parameters.size - 1], day, at)
  past_parameter_looks_the_same(last, day, at)
}

proof fn past_parameter_looks_the_same(parameter: Parameter, day: Day, at: AsOf) {
  require at.known < day
  claim seen_parameter(
    Parameter { name: parameter.name, versions: past_versions(parameter.versions, day) },
    at,
  ) == seen_parameter(parameter, at)
  claim if seen_parameter(parameter, at) is not none {
    past_versions(parameter.versions, day).any(version => has_content(version))
  }

  past_has_the_same_winner(parameter.versions, day, at)
  if winner(parameter.versions, at) is some(index)
      and parameter.versions[index].body is :section(_, members) {
    past_looks_the_same(members, day, at)
  }
}

proof fn past_has_the_same_winner(versions: [Version], day: Day, at: AsOf) {
  require at.known < day
  claim match winner(versions, at) {
    none => winner(past_versions(versions, day), at) is none
    some(index) => winner(past_versions(versions, day), at) is some(kept)
      and past_versions(versions, day)[kept] == past_version(versions[index], day)
  }

  if versions.size > 0 {
    past_has_the_same_winner(versions[..versions.size - 1], day, at)
  }
}
