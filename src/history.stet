// Checks that an amendment left all the rest of the tree as it was.
import ./dates { AsOf, Dates, Day }
import ./paths { is_known, is_known_inside, part_at, part_inside, value_at, value_inside }
import ./tree { Address, Body, Parameter, Version, is_candidate, winner }
import ./view { seen, seen_parameter }

part proofs/history

// Whether neither path leads to or through the other.
pub spec fn are_apart(a: [Text], b: [Text]) -> Bool {
  a.size > 0 and b.size > 0 and (a[0] != b[0] or are_apart(a[1..], b[1..]))
}

// Whether `inner` is at or below `outer`.
pub spec fn leads_to(outer: [Text], inner: [Text]) -> Bool {
  outer.size <= inner.size and inner[..outer.size] == outer
}

// What amendments at the addresses `added` mustn't change.
pub spec fn keeps_the_rest(before: [Parameter], after: [Parameter], added: Set<Address>) -> Bool {
  other_views = every at: AsOf {
    if every address in added { not is_candidate(address.dates, at) } {
      seen(after, at) == seen(before, at)
    }
  }

  other_paths = every at: AsOf {
    every other: List<Text> {
      if every address in added {
        not is_candidate(address.dates, at) or are_apart(address.path, other)
      } {
        part_at(seen(after, at), other) == part_at(seen(before, at), other)
      }
    }
  }

  // This takes in a name on the way to an amended path, which may be a value in another version of
  // the section around it.
  other_values = every at: AsOf {
    every other: List<Text> {
      if every address in added {
        not is_candidate(address.dates, at) or not leads_to(address.path, other)
      } {
        value_at(seen(after, at), other) == value_at(seen(before, at), other)
      }
    }
  }

  earlier_names = every known: Day {
    every other: List<Text> {
      if every address in added { known < address.dates.enacted } {
        is_known(after, other, known) == is_known(before, other, known)
      }
    }
  }

  other_views and other_paths and other_values and earlier_names
}

// Whether the trees only differ in the versions at the addresses `added`.
pub fn only_differ_at(before: [Parameter], after: [Parameter], added: Set<Address>) -> Bool {
  claim if result { keeps_the_rest(before, after, added) }

  proof undoing_keeps_the_rest(before, added)
  proof undoing_keeps_the_rest(after, added)
  undo(before, [], added) == undo(after, [], added)
}

// Whether two versions only differ in their layout.
pub fn is_same_version(a: Version, b: Version) -> Bool {
  claim if result {
    every at: AsOf {
      every name: Text {
        view.seen_version(name, a, at) == view.seen_version(name, b, at)
      }
    }
  }

  if a.dates != b.dates or a.citation != b.citation { return false }
  if a.body is :section(kind, members) and b.body is :section(other_kind, others) {
    nothing = Set<Address>()
    prove every at: AsOf {
      seen(undone(members, [], nothing), at) == seen(members, at)
        and seen(undone(others, [], nothing), at) == seen(others, at)
    } by {
      keeps_view(members, [], nothing, at)

      // The same goes for the other side.
      keeps_view(others, [], nothing, at)
    }

    return kind == other_kind and undo(members, [], nothing) == undo(others, [], nothing)
  }

  a.body == b.body
}

// Leaves out those versions, the bare sections that are then empty, and positions in the source.
// `path` is that of the section that has `parameters` as its members.
fn undo(parameters: [Parameter], path: [Text], added: Set<Address>) -> List<Parameter> {
  claim result == undone(parameters, path, added)

  var kept = List<Parameter>()
  for parameter in parameters {
    versions = undo_versions(parameter.versions, path + [parameter.name], added)
    if versions.any(version => has_content(version)) {
      kept.push(Parameter { name: parameter.name, versions })
    }
  }

  kept
}

fn undo_versions(versions: [Version], path: [Text], added: Set<Address>) -> List<Version> {
  claim result == undone_versions(versions, path, added)

  var kept = List<Version>(), address = Address { path, dates: dates.undated }
  for version in versions {
    address.dates = version.dates
    if added.has(address) { continue }
    body: Body = match version.body {
      :section(kind, members) => :section(kind, undo(members, path, added))
      else => version.body
    }

    kept.push(Version { dates: version.dates, citation: version.citation, body })
  }

  kept
}

fn has_content(version: Version) -> Bool {
  is_empty = version.body is :section(_, members) and members.size == 0
  not (is_empty and tree.is_bare(version.dates, version.citation))
}
