// What a file says was known before some day. Files that agree on that give the same earlier views.
import ./dates { AsOf, Day }
import ./tree { Body, Parameter, Span, Version, winner }
import ./view { seen, seen_parameter, seen_version }

part proofs/history

// Whether the two trees hold the same versions, out of those enacted before `day`.
pub fn agree_before(a: [Parameter], b: [Parameter], day: Day) -> Bool {
  claim if result {
    every at: AsOf {
      if at.known < day { seen(a, at) == seen(b, at) }
    }
  }

  // In an earlier view, each tree looks just like its own past.
  prove every at: AsOf {
    if at.known < day {
      seen(past(a, day), at) == seen(a, at) and seen(past(b, day), at) == seen(b, at)
    }
  } by {
    past_looks_the_same(a, day, at)
    past_looks_the_same(b, day, at)
  }

  known_before(a, day) == known_before(b, day)
}

// Leaves out later enactments, the sections that only they fill, and positions in the source.
fn known_before(parameters: [Parameter], day: Day) -> List<Parameter> {
  claim result == past(parameters, day)

  var kept = List<Parameter>()
  for parameter in parameters {
    versions = versions_before(parameter.versions, day)
    if versions.any(version => has_content(version)) {
      kept.push(Parameter { name: parameter.name, versions })
    }
  }

  kept
}

fn versions_before(versions: [Version], day: Day) -> List<Version> {
  claim result == past_versions(versions, day)

  var kept = List<Version>()
  for version in versions {
    if version.dates.enacted >= day { continue }
    body: Body = match version.body {
      :section(kind, members) => :section(kind, known_before(members, day))
      else => version.body
    }

    kept.push(Version { dates: version.dates, citation: version.citation, body })
  }

  kept
}

fn has_content(version: Version) -> Bool {
  not (version.body is :section(_, members)
    and members.size == 0
    and tree.is_bare(version.dates, version.citation))
}
