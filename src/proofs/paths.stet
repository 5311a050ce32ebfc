// Why narrowing a section doesn't change which of its versions is in force.
part of paths

spec fn is_narrowed(kept: Version, whole: Version, path: [Text]) -> Bool {
  kept.dates == whole.dates and kept.citation == whole.citation and match whole.body {
    :section(kind, members) => kept.body is :section(kept_kind, kept_members)
      and kept_kind == kind
      and every at: AsOf { seen(kept_members, at) == part_at(seen(members, at), path) }
    :value(_) if path.size > 0 => kept.body is :section(:plain, [])
    else => kept.body == whole.body
  }
}

proof fn only_dates_decide(a: [Version], b: [Version], at: AsOf) {
  require a.size == b.size, every index in 0..a.size { a[index].dates == b[index].dates }
  claim tree.winner(a, at) == tree.winner(b, at)

  if a.size > 0 { only_dates_decide(a[..a.size - 1], b[..b.size - 1], at) }
}
