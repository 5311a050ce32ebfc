// Checks that an amendment left all the rest of the tree as it was.
import ./dates { AsOf, Dates, Day }
import ./paths { is_known, is_known_inside, part_at, part_inside, value_at, value_inside }
import ./tree { Body, Parameter, Version, is_candidate, winner }
import ./view { seen, seen_parameter }

part proofs/history

// Whether neither path leads to or through the other.
pub spec fn are_apart(a: [Text], b: [Text]) -> Bool {
  a.size > 0 and b.size > 0 and (a[0] != b[0] or are_apart(a[1..], b[1..]))
}

// Whether `inner` goes through `outer`, and further.
pub spec fn is_above(outer: [Text], inner: [Text]) -> Bool {
  inner.size > 0
    and (outer.size == 0 or (outer[0] == inner[0] and is_above(outer[1..], inner[1..])))
}

// What an amendment at `path`, with the dates `added`, mustn't change.
pub spec fn keeps_the_rest(
  before: [Parameter],
  after: [Parameter],
  path: [Text],
  added: Dates,
) -> Bool {
  other_views = every at: AsOf {
    if not is_candidate(added, at) { seen(after, at) == seen(before, at) }
  }

  other_paths = every at: AsOf {
    every other: List<Text> {
      if are_apart(path, other) {
        part_at(seen(after, at), other) == part_at(seen(before, at), other)
      }
    }
  }

  // A name on the way to `path` may be a value in another version of the section around it.
  values_above = every at: AsOf {
    every other: List<Text> {
      if is_above(other, path) {
        value_at(seen(after, at), other) == value_at(seen(before, at), other)
      }
    }
  }

  earlier_names = every known: Day {
    every other: List<Text> {
      if known < added.enacted {
        is_known(after, other, known) == is_known(before, other, known)
      }
    }
  }

  other_views and other_paths and values_above and earlier_names
}

// Whether the trees only differ in the versions at `path` that have the dates `added`.
pub fn only_differ_at(before: [Parameter], after: [Parameter], path: [Text], added: Dates) -> Bool {
  claim if result { keeps_the_rest(before, after, path, added) }

  proof undoing_keeps_the_rest(before, path, added)
  proof undoing_keeps_the_rest(after, path, added)
  undo(before, path, added) == undo(after, path, added)
}

// Whether two versions only differ in their layout.
pub fn is_same_version(a: Version, b: Version) -> Bool {
  claim if result {
    every at: AsOf {
      every name: Text {
        view.seen_version(name, a, at) == view.seen_version(name, b, at)
      }
    }
  }

  if a.dates != b.dates or a.citation != b.citation { return false }
  if a.body is :section(kind, members) and b.body is :section(other_kind, others) {
    prove every at: AsOf {
      seen(undone(members, [], a.dates), at) == seen(members, at)
        and seen(undone(others, [], a.dates), at) == seen(others, at)
    } by {
      keeps_view(members, [], a.dates, at)

      // The same goes for the other side.
      keeps_view(others, [], a.dates, at)
    }

    return kind == other_kind and undo(members, [], a.dates) == undo(others, [], a.dates)
  }

  a.body == b.body
}

// Leaves out those versions, the bare sections that are then empty, and positions in the source.
// `path` is empty in the sections that it doesn't go through.
fn undo(parameters: [Parameter], path: [Text], added: Dates) -> List<Parameter> {
  claim result == undone(parameters, path, added)

  var kept = List<Parameter>()
  for parameter in parameters {
    own_path = if path is [name, ..] and parameter.name == name { path } else { path[..0] }
    versions = undo_versions(parameter.versions, own_path, added)
    if versions.any(version => has_content(version)) {
      kept.push(Parameter { name: parameter.name, versions })
    }
  }

  kept
}

fn undo_versions(versions: [Version], path: [Text], added: Dates) -> List<Version> {
  claim result == undone_versions(versions, path, added)

  var kept = List<Version>()
  for version in versions {
    if path.size == 1 and version.dates == added { continue }
    body: Body = match version.body {
      :section(kind, members) => :section(kind, undo(members, path[min(1, path.size)..], added))
      else => version.body
    }

    kept.push(Version { dates: version.dates, citation: version.citation, body })
  }

  kept
}

fn has_content(version: Version) -> Bool {
  is_empty = version.body is :section(_, members) and members.size == 0
  not (is_empty and tree.is_bare(version.dates, version.citation))
}
