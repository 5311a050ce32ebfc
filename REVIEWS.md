# Reviews

## 2027-01-08, at 2623919
I found no wrong value, lost data or panic. I found two faults of speed, and the second is tiny.

### What I tried
- About 150,000 calls of `get` on generated files, against a separate model. All agreed.
- About 40,000 histories, with one section recorded late or all in a random order. Whenever both
  orders were accepted, every view had the same values.
- About 95,000 generated Acts: shuffled, run again, and run again after another amendment. They had
  ties, odd layouts, values that become sections, and the first and last days there are. The order
  never mattered, and no rerun changed a byte.
- Generated Acts against `amend`, one provision at a time. On files that the program had written, the
  values always agreed. On files with dates written at random, about 1 Act in 300 differed, and only
  where a version starts or was enacted before its section, or is permanent inside a temporary one.
  NOTES.md has special rules for those. A few Acts only went in by `amend`, and NOTES.md explains the
  ones that I read.
- By hand: escapes and Unicode, empty and dotted PATHs, negative values, CR LF with a byte-order mark,
  1,000 levels, links, pipes, a full disk for output, time zones, 38 writers at once, and several
  shapes of 100,000 versions.

### Bugs
**1. `changes` and `revisions` take over a minute on a file with many values and many dates.** This
tariff has 100,000 items with one version each, over 50 years, and no tables:

    awk 'BEGIN { for (n = 0; n < 100000; n++) {
      if (n % 100 == 0) print "chapter" n " {"
      day = sprintf("%d-%02d-%02d", 1975 + n % 50, int(n / 50) % 12 + 1, int(n / 600) % 28 + 1)
      print "  item" n " = 5% from " day " enacted " day
      if (n % 100 == 99) print "}" } }' > tariff.tax
    taxparams changes tariff.tax --from 1974-01-01 --to 2025-01-01
    taxparams revisions tariff.tax --on 2025-01-01 --from 1974-01-01 --to 2025-01-01

Each should take seconds. It prints a line for each item, `show` prints them all in 0.08 s, and
README.md gave 100,000 versions as a tested size, with a warning only about tables. They took 79 s and
82 s. With random days and a citation on each item, `changes` took 134 s. With 20,000 values of 5
versions it took 35 s, and with 2,000 values of 50 versions, 15 s.

**2. `get` can be a little slower than `changes`,** which its ticket rules out on 100,000 versions. The
file has 100,000 lines `r = N from 2020-01-01 enacted DAY`, with a different DAY on each, from
1700-01-01 on. `get FILE r --on 1600-01-01` took 54 ms, and `changes` over all the dates 46 ms, as means
of 20 runs. Its author reported this too.

### For the owner to decide
Each of these is allowed by README.md or NOTES.md, or isn't covered there, but could hurt a user.

1. **Should an amendment warn when a section ends it early?** The file is
   `s { a = 1 } s { a = 1 } from 2022-07-01 enacted 2022-05-01`. Then
   `amend FILE s.a 0 --from 2022-01-01 --through 2022-12-31 --enacted 2021-12-01` gives no warning,
   but the relief ends six months early. A warning only comes if the section is recorded second. A
   permanent amendment also ends without a word when a scheduled version of its section starts.
2. **Should `get` say "nor on any later day" when the file has later law?** With
   `a = 1 from 2020-01-01 through 2020-12-31 enacted 2019-01-01` and
   `a = 2 from 2028-01-01 enacted 2027-06-01`, `get FILE a` says so today. Unlike the message for an
   unknown PATH, it doesn't name the day of knowledge. This is the open question in NOTES.md.
3. **Should a section that's yet to start sound gone for good?** On the example file,
   `get FILE sales_tax --on 2019-12-01` ends in "nor on any later day", though the section starts a
   month later. A script that left off `.standard` would take the tax as abolished.
4. **Should `get` warn of unchecked thresholds?** For `b { x { threshold = 5 } y { threshold = 1 } }`,
   `get FILE b.y.threshold` prints 1 in silence. Someone who edits by hand and never runs `check`
   isn't told that braces turned the check off.
5. **Should what `show` prints be a valid file?** It looks like one, but for the example file,
   `show FILE | taxparams check /dev/stdin` is refused: "the band higher has no number as its
   threshold" on 2020-01-01. So a saved snapshot can't always be read by `get`.
6. **The known fault in NOTES.md is still there.** On the file below,
   `amend FILE t '[ a { threshold = 3 } from 2020-01-03 enacted 2019-01-01 ]' --from 2019-01-01 --enacted 2019-01-01`
   is refused as out of order. The same table goes in as an Act, which is a way around it.

       t [ x { threshold = 5 } from 2020-01-01 through 2020-01-01 enacted 2020-01-01
           y { threshold = 6; threshold = 2 from 2020-01-02 enacted 2020-01-01 } from 2020-01-01 enacted 2020-01-01 ]

7. **Is one long table allowed to slow every `get`?** With 10 bands of 600 monthly thresholds, each
   corrected once after the last was enacted, one `get` takes 5 s. A script pays that for each figure.

## 2027-01-08, a second review, at 3fa8988
The code is the same as above, so I looked where that review didn't. I found no wrong value or panic,
and nothing lost from a file. I found a missing warning, a fault of speed, and a tiny fault of citation.

### What I tried
- Warnings: about 270,000 amendments and Acts, against a separate model of what each one hides or cuts
  short. Bug 1 came from this. `amend` missed no warning, and nor did an Act for a temporary version.
- New bands: about 13,000 amendments and Acts, against a search of every order. Each was accepted just
  when some order fits.
- `changes` and `revisions`: 60,000 lists with PATHs and citations, against a separate model. Two
  differed, as in bug 3.
- About 90,000 runs of `amend` and `enact` on odd or damaged files, values and Acts. Each refusal left
  the file alone, and each dry run printed just what was then saved.
- Saving: 400 runs with a signal sent near the save, 60 with the file replaced meanwhile, and 30 at once
  by both commands and through links. Also a limit on file size, closed output, a named pipe, a hard
  link and the longest file name.
- By hand: malformed dates and options, citations in other scripts, and mistakes in writing an Act.
- Speed: taking over, warnings and Acts on daily rates, wide sections, wide tables and a one-line file.

### Bugs
**1. `enact` can cancel a scheduled rate with no warning.** This is levy.tax:

    levy from 2020-01-01 enacted 2019-11-01 {
      rate = 1%
      rate = 5% from 2024-01-01 enacted 2020-11-01
    }

And this is levy.act, with two steps and a holiday:

    enacted 2021-11-01
    levy { rate = 2% } from 2022-01-01
    levy { rate = 3% } from 2023-01-01
    levy { rate = 0% } from 2024-01-01 through 2024-03-31

`taxparams enact levy.tax levy.act` takes `get levy.tax levy.rate --on 2025-01-01` from 5% to 3%. That
value is right, but there should be a warning that names `levy.rate from 2024-01-01 enacted 2020-11-01`.
NOTES.md promises one for each amendment that starts later inside a replaced section, and says that the
second of an Act's two versions also warns. The program exited with 0, and standard error was empty.

It does warn if any one of the three provisions is left out, and so does `amend` in all six orders.
Generated Acts missed the warning 66 times, always with two or more versions of one section. The
overlapping version can be in the file instead of the Act, and the amendment that's hidden can be one
that was enacted after the Act.

**2. `amend` takes two minutes to record a wide table late, and `enact` takes a second.** This
withholding table has 5,000 bands with 20 yearly thresholds each:

    awk 'BEGIN { print "w ["; for (n = 0; n < 5000; n++) { print "r" n " {"
      for (y = 2000; y < 2020; y++) print "threshold = " n * 100 + y " from " y "-01-01 enacted " y "-01-01"
      print "}" } print "]" }' > w.tax
    taxparams amend w.tax w '[]' --from 1990-01-01 --enacted 1990-01-01

It should take seconds: the same amendment as an Act saves the same bytes in 1.2 s, and `check` takes
0.2 s. It took 123 s. With 2,000 bands of 50 thresholds it took 74 s, and with 1,000 of 20, 5 s.
README.md only warns of "many seconds" for a large table.

**3. A dated version can borrow its section's citation.** This is tiny, and needs two different values
with the same dates:

    s { a = 1 from 2020-01-01 enacted 2019-01-01 }
    s { a = 2 from 2020-01-01 enacted 2019-01-01 } from 2021-01-01 enacted 2020-06-01 cite "Act B"

`changes FILE --from 2020-06-01 --to 2022-01-01` should print `2021-01-01 s.a: 1 -> 2`, since NOTES.md
says that a version with its own dates doesn't borrow a citation. It adds `cite "Act B"`. It doesn't if
the second `a` is enacted a day later.

### For the owner to decide
Each of these is allowed by README.md or NOTES.md, or isn't covered there, but could hurt a user.

1. **Should replacing a section say which names it drops?** On the example file, an Act with
   `income_tax { allowance = 13000 }`, written for `income_tax.allowance = 13000`, abolishes the whole
   band table from its first day. There's no warning.
2. **Should a clause at the start of a line belong to the provision above?** With a head that has no
   citation, the lines `cite "s.1" a = 1` and `cite "s.2" b = 2` cite `a` as "s.1 s.2" and `b` as "s.1".
   And `from 2026-01-01` on its own line, meant as a heading, postpones the provision before it instead
   of those after it. Both are saved with no warning.
3. **Should an Act that's cut short be noticed?** One that breaks off in `income_tax.allowance = 13000.00`,
   after `130` and with no line end, records an allowance of 130. Nothing that's printed shows the value.
4. **How should a typing mistake be put right?** A second amendment with the same dates is refused. So
   the choice is to edit by hand, or to give an enactment date that isn't true. A slip such as
   `enacted 2042-11-01` for 2024 is accepted with no warning, and isn't seen by default until 2042.
5. **Should a number be allowed to become a text?** `income_tax.allowance = "13,000"` and a rate of
   `true` are both recorded with no warning, and `get` would hand them to a calculator.
6. **Should saving keep a hard link?** After `amend`, the file's other name still has the old law, and
   nothing says so. A symbolic link is kept.
7. **Should a citation be allowed a right-to-left mark?** One with U+200F, as in pasted Hebrew or Arabic,
   is refused: "a text can't hold a control character". So is a tab. Neither README.md nor NOTES.md says so.
