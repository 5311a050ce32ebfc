// Why an answer only depends on what was known by its day of knowledge.
part of query

spec fn look_the_same(a: [Parameter], b: [Parameter], known: Day) -> Bool {
  every at: AsOf {
    if at.known <= known { view.seen(a, at) == view.seen(b, at) }
  }
}

proof fn same_answer(a: [Parameter], b: [Parameter], query: Query, path: [Text]) {
  require look_the_same(a, b, query.known())
  require paths.is_known(a, path, query.known()) == paths.is_known(b, path, query.known())
  claim if query.answer(a, path) returns first and query.answer(b, path) returns second {
    first == second
  }

  if path.size == 0 {
    // With no path, the text is that of the whole tree.
    same_text(a, b, query)
  } else if paths.narrowed(a, path) returns part_a and paths.narrowed(b, path) returns part_b {
    same_text(part_a, part_b, query)
  }
}

proof fn same_text(a: [Parameter], b: [Parameter], query: Query) {
  require look_the_same(a, b, query.known())
  claim if query.text(a) returns first and query.text(b) returns second { first == second }

  match query {
    :show(_) => {}
    :changes(start, end, known) => same_changes(a, b, start, end, :in_force(known))
    :revisions(start, end, day) => same_changes(a, b, start, end, :knowledge(day))
  }
}

proof fn same_changes(a: [Parameter], b: [Parameter], start: Day, end: Day, timeline: Timeline) {
  require a.size <= Size.max_items(), b.size <= Size.max_items()
  require look_the_same(a, b, timeline.view_on(end).known)
  decreases end - start
  claim day_by_day(a, start, end, timeline) == day_by_day(b, start, end, timeline)

  if start < end { same_changes(a, b, start, end - 1, timeline) }
}
