# Reviews

## 2027-01-08, at 2623919
I found no wrong value, lost data or panic. I found two faults of speed, and the second is tiny.

### What I tried
- About 150,000 calls of `get` on generated files, against a separate model. All agreed.
- About 40,000 histories, with one section recorded late or all in a random order. Whenever both
  orders were accepted, every view had the same values.
- About 95,000 generated Acts: shuffled, run again, and run again after another amendment. They had
  ties, odd layouts, values that become sections, and the first and last days there are. The order
  never mattered, and no rerun changed a byte.
- Generated Acts against `amend`, one provision at a time. On files that the program had written, the
  values always agreed. On files with dates written at random, about 1 Act in 300 differed, and only
  where a version starts or was enacted before its section, or is permanent inside a temporary one.
  NOTES.md has special rules for those. A few Acts only went in by `amend`, and NOTES.md explains the
  ones that I read.
- By hand: escapes and Unicode, empty and dotted PATHs, negative values, CR LF with a byte-order mark,
  1,000 levels, links, pipes, a full disk for output, time zones, 38 writers at once, and several
  shapes of 100,000 versions.

### Bugs
**1. `changes` and `revisions` take over a minute on a file with many values and many dates.** This
tariff has 100,000 items with one version each, over 50 years, and no tables:

    awk 'BEGIN { for (n = 0; n < 100000; n++) {
      if (n % 100 == 0) print "chapter" n " {"
      day = sprintf("%d-%02d-%02d", 1975 + n % 50, int(n / 50) % 12 + 1, int(n / 600) % 28 + 1)
      print "  item" n " = 5% from " day " enacted " day
      if (n % 100 == 99) print "}" } }' > tariff.tax
    taxparams changes tariff.tax --from 1974-01-01 --to 2025-01-01
    taxparams revisions tariff.tax --on 2025-01-01 --from 1974-01-01 --to 2025-01-01

Each should take seconds. It prints a line for each item, `show` prints them all in 0.08 s, and
README.md gave 100,000 versions as a tested size, with a warning only about tables. They took 79 s and
82 s. With random days and a citation on each item, `changes` took 134 s. With 20,000 values of 5
versions it took 35 s, and with 2,000 values of 50 versions, 15 s.

**2. `get` can be a little slower than `changes`,** which its ticket rules out on 100,000 versions. The
file has 100,000 lines `r = N from 2020-01-01 enacted DAY`, with a different DAY on each, from
1700-01-01 on. `get FILE r --on 1600-01-01` took 54 ms, and `changes` over all the dates 46 ms, as means
of 20 runs. Its author reported this too.

### For the owner to decide
Each of these is allowed by README.md or NOTES.md, or isn't covered there, but could hurt a user.

1. **Should an amendment warn when a section ends it early?** The file is
   `s { a = 1 } s { a = 1 } from 2022-07-01 enacted 2022-05-01`. Then
   `amend FILE s.a 0 --from 2022-01-01 --through 2022-12-31 --enacted 2021-12-01` gives no warning,
   but the relief ends six months early. A warning only comes if the section is recorded second. A
   permanent amendment also ends without a word when a scheduled version of its section starts.
2. **Should `get` say "nor on any later day" when the file has later law?** With
   `a = 1 from 2020-01-01 through 2020-12-31 enacted 2019-01-01` and
   `a = 2 from 2028-01-01 enacted 2027-06-01`, `get FILE a` says so today. Unlike the message for an
   unknown PATH, it doesn't name the day of knowledge. This is the open question in NOTES.md.
3. **Should a section that's yet to start sound gone for good?** On the example file,
   `get FILE sales_tax --on 2019-12-01` ends in "nor on any later day", though the section starts a
   month later. A script that left off `.standard` would take the tax as abolished.
4. **Should `get` warn of unchecked thresholds?** For `b { x { threshold = 5 } y { threshold = 1 } }`,
   `get FILE b.y.threshold` prints 1 in silence. Someone who edits by hand and never runs `check`
   isn't told that braces turned the check off.
5. **Should what `show` prints be a valid file?** It looks like one, but for the example file,
   `show FILE | taxparams check /dev/stdin` is refused: "the band higher has no number as its
   threshold" on 2020-01-01. So a saved snapshot can't always be read by `get`.
6. **The known fault in NOTES.md is still there.** On the file below,
   `amend FILE t '[ a { threshold = 3 } from 2020-01-03 enacted 2019-01-01 ]' --from 2019-01-01 --enacted 2019-01-01`
   is refused as out of order. The same table goes in as an Act, which is a way around it.

       t [ x { threshold = 5 } from 2020-01-01 through 2020-01-01 enacted 2020-01-01
           y { threshold = 6; threshold = 2 from 2020-01-02 enacted 2020-01-01 } from 2020-01-01 enacted 2020-01-01 ]

7. **Is one long table allowed to slow every `get`?** With 10 bands of 600 monthly thresholds, each
   corrected once after the last was enacted, one `get` takes 5 s. A script pays that for each figure.
