# Notes

## Rules that must always hold
1. An amendment or an Act never rewrites history. It only adds to my file, so every comment and old
   version stays. It's recorded whole or not at all, even if it's interrupted, and a refusal leaves the
   file as it was. It changes nothing that I see for a day of knowledge before its enactment: not the
   output, the message or the exit code, with or without a PATH.
2. I'm shown the version that was in force on my day, out of those enacted by my day of knowledge.
3. When a temporary value expires, I get what I'd have got if it had never been there.
4. Band thresholds strictly increase on every day, as known on every day. A file, an amendment or an
   Act that breaks this is refused.
5. A decimal comes out exactly as it was written, and is never rounded to be compared.
6. The list of changes misses nothing, even a value that came and went between my two dates.
7. `get` prints a value just when `show` has one at that PATH for the same days, and it's the same
   value. It never changes my file.
8. An amendment that's accepted is in force for its dates, unless another version overrides it,
   replaces its section or amends it from inside. It changes nothing outside its path.
9. A section that's recorded late gives the same values, on every day as known on every day, as if
   it had been recorded before the amendments enacted after it.
10. `amend` accepts a late table just when an Act with that one provision is accepted, unless it's
    already recorded.
11. The order of an Act's provisions changes no value, nor whether it's accepted.
12. Recording an Act again changes no byte of my file.
13. An Act never hides a scheduled amendment, by replacing or repealing its section, without naming it.
    An amendment is *scheduled* if it starts or was enacted later than a provision that replaces or
    repeals its section. Starting on the same day isn't enough. What's hidden is judged as known at the
    Act's enactment and with all that's in my file, and on no day of knowledge between them.

## Other rules
Files
- A file is UTF-8. A name is an ASCII letter and then letters, digits, `_` or `-`, and isn't `from`,
  `through`, `enacted` or `cite`. A text stays on one line, and its only escapes are `\"` and `\\`.
- Lines end with LF or CR LF. Another line break with text on both sides, such as a bare CR, is refused.
- Dates and citations may go before or after a value, and on another line, with any indent. `;` is
  optional.
- The versions of a name are written together, and are all values, all sections or all tables.
  In another version of the section around it, a value may become a section or a table, or the
  reverse. But a path is never both a table and a plain section.
- Two versions of a name can't share a start and an enactment, unless just one is temporary. Nor can
  two provisions with one path, even if they're the same.
- Sections nest fewer than 1,000 deep.

Views and changes
- Today is the local date.
- A permanent version doesn't end a temporary one that's still running. It changes the underlying
  value. To cut a temporary value short, cover its remaining days with another.
- A permanent version doesn't cancel one that's scheduled for a later day. To cancel that one, enact
  another for the same day.
- A PATH is refused unless a value or a repeal at or below it was enacted by the day of knowledge,
  which for `revisions` is `--to`. So one that wasn't yet enacted is an error, like a mistyped one,
  and so is an empty section.
- `show` prints a repeal in place of what it repealed, and leaves out a section with nothing in force.
- A value has changed if it's written differently, so 0.5 to 0.50 is listed. A new citation alone isn't.
- One day's changes are in the file's order, except that in each section, the names that are no longer
  there come last.
- A change cites its new version, or else the version of the section that brought the value in or
  dropped it, whatever the PATH. A version with its own dates doesn't borrow a citation, except in the
  case that README.md gives under Limits.
- `get` calls PATH a section just when `show` prints one there, even one that only holds repeals. For
  one that's repealed or has nothing in force, it looks ahead, past the days on which PATH is a section
  or a table. So a path that's only ever a section has no value "on any later day", even if the section
  is yet to start.

Amendments
- A permanent amendment goes in the permanent version of its section for its first day, as known at
  its enactment. It's refused if there's none.
- A temporary amendment goes in each version of its section that's in force during its period, as
  known at its enactment. It's refused if the section is out of force on any of those days.
- `--new` adds no section on the way to a PATH if that name has only versions with other dates. So an
  old Act can be refused, though `--new` would have accepted it before those versions were recorded.
- If `amend` or `enact` exits with 3, the file has been saved, unless it was a dry run.

Taking over later amendments
- A permanent dated version inside a temporary section stays with that section, and isn't taken over.
- A version that starts or was enacted before the section around it is taken over, unless that section
  is too. Then it only goes along inside it.
- Later amendments are taken over together, and only the result has to be sound, even if they wouldn't
  fit in the order of their enactment.
- Two versions with the same path and dates are one amendment if they have the same citation and the
  same value as written, apart from amendments made inside them. If they differ, and would both be
  in a new version of their section, that version is refused.
- An amendment that the given value already holds is still listed as taken over.
- A new version that lacks a table is refused if it would take over an amendment inside that table,
  since `--new` would add a plain section.
- A refusal names every amendment that can't be taken over. In an Act, each is named with the provision
  that's in its way.

Bands
- A file whose bands are already out of order can't be amended. It has to be mended by hand.
- Each amendment has to leave the bands in order. To move thresholds past each other's old values,
  move the leading one first, replace the table, or record them in one Act.
- New bands go where their thresholds are in order on every date, and any other new name goes last in
  its section. Those that an Act adds or a table takes over are refused only if no order fits them all.
- A band keeps its place in its table, even after it expires. To go elsewhere, it needs a new name.

Acts
- An Act is written with the same words, comments and line ends as a file. A provision with no `from`,
  or with `through` before it, is bad syntax.
- A section that the Act adds counts as recorded first, so a provision inside it that starts earlier
  is refused, unless one with `new` does, and so adds the section on its way.
- A section that `new` adds on the way is only there for the provisions with its own path if they all
  start on a later day.
- A provision needs no `new` for a name that the Act's section lacks, but takes over from later law.
- A new name takes its turn from the first provision that adds it, even if that only adds it on the way.
  Those from later law come after.
- A temporary provision that only some versions of its section have is written in the rest, and is
  listed as `amended`.
- A section is refused as a clash, and isn't already recorded, if the Act writes a dated version
  inside it that the file lacks.
- A provision that's already recorded takes over no later law, but still gets its warnings, for that
  law too.

Warnings
- An amendment is saved with a warning if another version overrides it on its first day.
- Replacing or repealing a section warns of the scheduled amendments inside it, and of each other
  temporary version that it takes a day from. Each warning has the full path and the dates. Only the
  days on which the new version replaces the old one count, as known in the two ways of rule 13. An
  amendment that's taken over gets no warning.
- Where an Act gives a section two versions, the second also warns of what it hides in the version that
  was there before the Act.
- If an Act hides an amendment that no provision would otherwise name, as when its versions overlap,
  the warning goes once to a provision that starts or was enacted before that amendment, and that
  would have hidden it alone.
