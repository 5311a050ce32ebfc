# taxparams

This command keeps a tax's rates, thresholds and band tables in a text file, with their whole history.
It's for the people who write a tax agency's rules. It tells you which values were in force on one day,
as they were known on another. It also lists what changed between two dates, and records amendments
without rewriting history.

## A first file
Build the command from the project's top folder. All the examples below then run in tmp/, in order.

    stet build && cp tmp/main tmp/taxparams && cp examples/ruritania.tax tmp/r.tax && cd tmp

Here is a small file. The relief has a cap, which has had three versions, and a table with two bands.

    $ cat > relief.tax <<'END'
    relief cite "Relief Act" {  # A section.
      unit = "RUR"              # With no dates, it lasts as long as its section.
      cap = 500.00 from 2020-01-01 enacted 2019-11-05
      cap = 800.00 from 2020-04-01 through 2020-09-30 enacted 2020-05-20 cite "Order 7"
      cap = repealed from 2024-01-01 enacted 2023-11-01
      taper [                   # A band table, from the lowest band up.
        full { threshold = 0; share = 100% }
        half { threshold = 30000; share = 50% }
      ]
    }
    END

It has two kinds of date:
- `from` and `through` say when a version is **in force**. Both days count. A version with `through` is
  temporary, and when it expires, the value beneath it returns.
- `enacted` says when a version became **known**. That may be after it came into force. Order 7 was
  made in May, and raised the cap from April.

So a question has two days as well. `--on` is the day in force, and `--known` is the day of knowledge.
On 1 May 2020, the cap for 15 April was known to be 500.00. By June it was known to be 800.00, and to go
back to 500.00 in October.

    $ ./taxparams get relief.tax relief.cap --on 2020-04-15 --known 2020-05-01
    500.00
    $ ./taxparams get relief.tax relief.cap --on 2020-04-15 --known 2020-06-01
    800.00
    $ ./taxparams get relief.tax relief.cap --on 2020-10-01 --known 2020-06-01
    500.00

The command's main job is to show everything that's in force for two such days.

    $ ./taxparams show relief.tax --on 2020-04-15 --known 2020-06-01
    # In force on 2020-04-15, as known on 2020-06-01
    relief cite "Relief Act" {
      unit = "RUR"
      cap = 800.00 from 2020-04-01 through 2020-09-30 enacted 2020-05-20 cite "Order 7"
      taper [
        full {
          threshold = 0
          share = 100%
        }
        half {
          threshold = 30000
          share = 50%
        }
      ]
    }

## The rules of a file
A value is a `"text"`, `true`, `false` or a decimal of any length, which may end in `%`. To give a value,
a section or a table another version, repeat its name. Any version can have `cite`, and a dated one needs
both `from` and `enacted`.

Several versions may have been enacted by the day of knowledge, and cover the day in force. Then these
rules choose one:
1. A temporary version overrides a permanent one.
2. Of two permanent versions, the later to start wins, and then the later to be enacted.
3. Of two temporary versions, the later to be enacted wins, and then the later to start.

A version of a section replaces all of that section, apart from the amendments that it takes over when
it's recorded late. Each band in force needs a `threshold`, above that of the band before it.

Thresholds are only checked in a table, between `[` and `]`. A name that's written with braces, or that
`--new` adds on the way to a path, is a plain section. If two or more members of one version of a plain
section have a `threshold` directly inside them, on any dates, `check` warns of it, and so does the
amendment that brings that about. The file is still accepted, and its top level gets no warning.

NOTES.md has the smaller rules.

## The commands
These examples use r.tax, which is your copy of examples/ruritania.tax. A PATH is names with dots between
them, such as `income_tax.allowance`.

**show** prints the tree, or one path in it. `--on` and `--known` both default to today.

    $ ./taxparams show r.tax income_tax.allowance --on 2021-02-01 --known 2021-03-01
    # In force on 2021-02-01, as known on 2021-03-01
    income_tax cite "Income Tax Act 2019" {
      allowance = 12500.00 from 2021-01-01 enacted 2020-11-03 cite "Finance Act 2020 s.2"
    }

**get** prints one bare value, for a script. It takes `--on` and `--known` as `show` does. A text loses
its quotes and escapes, and any other value is printed as it's written.

    $ ./taxparams get r.tax income_tax.allowance --on 2021-02-01 --known 2021-03-01
    12500.00
    $ ./taxparams get r.tax sales_tax.reduced --on 2019-12-01 --known 2019-12-01
    taxparams: r.tax: sales_tax.reduced has no value on 2019-12-01; it next has one on 2020-01-01

With no value to print, it exits with 1 and prints nothing on standard output. The message says that
the PATH is unknown or a section, or gives the first later day on which it has a value, or ends in "nor
on any later day". Looking ahead, it only counts what was enacted by `--known`.

**changes** lists each change in force after `--from` and up to `--to`. It takes `--known` too.

    $ ./taxparams changes r.tax sales_tax.standard --from 2020-01-01 --to 2021-12-31
    2020-07-01 sales_tax.standard: 0.190 -> 0.160 cite "Stimulus Act 2020"
    2021-01-01 sales_tax.standard: 0.160 -> 0.190 cite "Sales Tax Act 2019"

**revisions** lists how the enactments between two dates revised the values for one day.

    $ ./taxparams revisions r.tax --on 2021-02-01 --from 2021-01-01 --to 2021-12-31
    2021-06-15 income_tax.allowance: 12500.00 -> 12570.00 cite "Correction Act 2021"

**amend** inserts a version in date order, inside the version of the section that it amends.

    $ ./taxparams amend r.tax income_tax.bands.higher.rate 42% --from 2023-01-01 --enacted 2022-11-01 --cite "Finance Act 2022"
    amended income_tax.bands.higher.rate from 2023-01-01 enacted 2022-11-01
    $ ./taxparams amend r.tax income_tax.bands.middle '{ threshold = 25000; rate = 30% }' --new --from 2023-01-01 --enacted 2022-11-01
    amended income_tax.bands.middle from 2023-01-01 enacted 2022-11-01

The value is written as in the file, so it may be a whole section, a table or `repealed`. `--through`
makes it temporary, `--new` allows a name that isn't there yet, and `--dry-run` prints the amended
file without saving it.

Old law can be recorded late. A new version of a section or a table takes over each amendment, at any
depth, that was enacted on or after its own enactment and would have gone into it had it been recorded
first. Each is copied as it's written, and named on standard error. If one can't go in, as when the new
version is a repeal, or if bands would be out of order, the new version is refused.

    $ ./taxparams amend r.tax sales_tax.standard 0.21 --from 2024-01-01 --enacted 2023-11-01
    amended sales_tax.standard from 2024-01-01 enacted 2023-11-01
    $ ./taxparams amend r.tax sales_tax '{ standard = 0.20; reduced = 0.08 }' --from 2022-01-01 --enacted 2021-11-01
    taxparams: took over sales_tax.standard from 2024-01-01 enacted 2023-11-01
    amended sales_tax from 2022-01-01 enacted 2021-11-01

**enact** records a whole Act, or none of it. An Act is a file of amendments, called its provisions, that
were enacted together. The command takes `--dry-run` too.

    $ cat > fa.act <<'END'
    enacted 2024-11-01 from 2025-01-01 cite "Finance Act 2024"
    income_tax.allowance = 13000.00 cite "s.1"  # A comment.
    new income_tax.bands.upper { threshold = 160000; rate = 43% }
    income_tax.bands.top.threshold = 200000
    sales_tax.reduced = 0.00 from 2025-04-01 through 2025-09-30
    END
    $ ./taxparams enact r.tax fa.act
    amended income_tax.allowance from 2025-01-01 enacted 2024-11-01
    amended income_tax.bands.upper from 2025-01-01 enacted 2024-11-01
    amended income_tax.bands.top.threshold from 2025-01-01 enacted 2024-11-01
    amended sales_tax.reduced from 2025-04-01 through 2025-09-30 enacted 2024-11-01

The first line is the head, which has `enacted`, and may have `from` and `cite`. Each provision is written
like a version, with a full path for its name and no `enacted`. Without `from`, it takes the head's. Its
citation is the head's and then its own, as in "Finance Act 2024 s.1". `new` works as `--new`, for every
provision with that path. Comments outside a value aren't copied.

A clause before the first provision is always the head's, so the head may take several lines. After
that, outside braces and brackets, a line that begins with `from`, `through` or `cite` continues the
provision above it. It must be indented further than the line on which that provision began, or the Act
is refused as bad syntax. A space or a tab counts as one.

    $ cat > next.act <<'END'
    enacted 2025-11-01
    cite "Finance Act 2025"
    income_tax.allowance = 13500.00
      from 2026-01-01
      cite "s.2"
    END
    $ ./taxparams enact r.tax next.act
    amended income_tax.allowance from 2026-01-01 enacted 2025-11-01

Each provision is placed as `amend` would place it, but the Act is judged as a whole, so their order
doesn't matter:
- Bands only have to be in order once all of it is in, and a new band goes where it fits then. Other
  new names go last in their section, in the Act's order.
- A provision inside a section that the Act adds or replaces is placed as if that section had been
  recorded first. Later law is taken over with all of the Act in place.
- Where `new` adds a section on the way to a path, a provision may repeal or replace that section from
  a later day, and needs no `new`. So one Act can bring in a levy and also end it.
- One that the file already has is listed as `already recorded`, so it's safe to run an Act again.
- A refusal names each provision that has no place or clashes, with its line, as in `fa.act:4`.

Standard error has `amend`'s notes and warnings for the finished file. A warning about a provision
begins with its path and dates.

**check** checks the syntax, and the band thresholds on every date. So do the other commands.

    $ ./taxparams check r.tax
    ok

The exit code is 1 if the file, the path, the amendment or the Act is refused, 2 for a wrong command line or
a file that can't be read or saved, and 3 if output was lost.

## Limits
Some changes to the law get no warning:
- Replacing a section drops the names that it leaves out, with no warning. If you write
  `income_tax { allowance = 13000 }` for `income_tax.allowance = 13000`, you abolish the bands.
- An amendment gets no warning if a version of its section that's already recorded ends it early. The
  warning only comes if the section is recorded second.
- Replacing or repealing a section warns of each *scheduled* amendment that it hides, which is one that
  starts or was enacted later. Starting on the very same day isn't enough, so a lone provision can cancel
  such an amendment with no warning. If the Act also replaces the section from an earlier day, it's named.
- Those warnings only count what was known at the enactment, and what's known with the whole file. So
  there's none for a later amendment that was only hidden until a still later version of its section
  was enacted.

Some things can't be recorded, or only in another way:
- A mistyped amendment can only be corrected under its own dates by editing the file by hand. A second
  amendment with the same dates is refused.
- `amend` places a single new band before that band takes over any amendment from a replaced table. If
  it then doesn't fit, it's refused, though an Act with that one provision may be accepted.
- A text or a citation can't hold a tab, a right-to-left mark or any other control character.

Take care with what's printed and saved:
- What `show` prints isn't always a valid file. It leaves out the versions that aren't in force, so a
  band may be left with no threshold for its earlier days.
- In `changes`, a dated version with no citation can borrow its section's. That happens if two versions
  of that section hold different values with the same dates.
- Saving replaces the file, so a hard link to it keeps the old text. A symbolic link is followed.

Very long histories are slow:
- Time grows faster than the number of versions of or in one table, so with thousands, any command can
  take many seconds. So can `changes` and `revisions`, if one name has tens of thousands of versions.
- An Act's time grows with the square of the number of new names in one section, so one with 100,000
  takes most of a minute.
- The tests go up to files with 100,000 versions in all, or 2,000 of one table or section, and a section
  that takes them all over. At that size, they allow five seconds for `get` to look ahead past 100,000
  versions of one name, and six for an Act of 1,000 provisions. They allow ten for `changes` or
  `revisions` to list 100,000 values on 16,800 different days, and ten for `amend` to record late a table
  that takes over 5,000 bands.

## What's proved, and what isn't
The proofs cover the work between reading and printing, in runs that don't panic. Reading a file or the
command line, printing, messages, exit codes and saving are only tested. Below, a *view* is the tree in
force on one day, as known on another.

**Proved**
- The version that's chosen was enacted in time, has begun, hasn't expired, and isn't overridden
  under the rules above. One is chosen whenever there is one.
- After a temporary version expires, its parameter looks as if that version had never been written.
- A PATH gives just that part of the whole view, and no value from outside it. It's refused just when
  no value or repeal at or below it had been enacted, with the sections around it, by the day of
  knowledge.
- `get` finds a value just when the view has one at that PATH, and it's the same one. Taking off a
  text's quotes is only tested.
- With no value, `get` finds the right reason: `show` refuses the PATH too, or the view has a section
  there with a value or a repeal in it. Otherwise it finds the first later day with a value, if there
  is one. It only counts law that was enacted by the day of knowledge.
- `get` does nothing to any file but read it.
- If a file passes the check of its bands, each table's thresholds strictly increase in every view, by
  their exact amounts, with any sign, fraction or `%`. It has to pass before and after an amendment or
  an Act. That a good file passes is only tested, and so is which words count as numbers.
- `changes` and `revisions` list just what comparing each day's whole view with the day before's would,
  in the same order. What counts as a changed value, and each line's text and citation, are only tested.
- The amended text has every byte of the old one, in order, after an amendment or an Act.
- `enact` saves the file at most once, and never in a dry run.

**Checked on every amendment.** The new text is read back and checked before it's saved, and if that
fails, the command refuses or panics, and saves nothing. It's proved that if the checks pass:
- `show`, `changes` and `revisions` give the same text as before for any day of knowledge before the
  enactment, with any PATH, and refuse the same paths. `get` finds the same too, even when it looks
  ahead.
- No view changes for a day before the amendment starts or after it expires. No path beside the
  amended one changes in any view, and nor does a value above it, such as `s.a` in one version of `s`
  when `s.a.b` is amended in another.
- On its days, once it's enacted, the amendment is in force with the value, dates and citation that
  you gave. That's in the file as it's saved, and a section that you record afterward can replace it.
  There are three exceptions:
  - Another version of the same name overrides it.
  - A version of a section around it hides it. That version has to have been enacted later, or, if the
    amendment is permanent, to be temporary or start later.
  - It's a section, and takes over other amendments. Those are all inside it, none was enacted before
    it, and each only changes its own path on its own days.

**Checked on every Act,** in the same way. It's proved that if the checks pass:
- `show`, `changes` and `revisions` give the same text as before for any day of knowledge before the
  enactment, with any PATH, and refuse the same paths. `get` finds the same too.
- A view only changes at or below the paths of the provisions whose dates cover it.
- Each provision that's a value or a repeal is in force as you gave it, unless it's overridden or
  hidden as above. For a section or a table, that's only tested.
- If the Act is accepted again straight afterward, it changes no byte. That it's accepted is only
  tested, and so is a run after other amendments.

**Only tested**
- Tests cover the command line, reading a file and printing it, with its decimals as written.
- Tests show that `show`, `get`, `changes`, `revisions` and `check` refuse a file that fails the check of
  its bands, and that a table can't come back as a plain section, which isn't checked.
- Slow models check all that `show`, `changes` and `revisions` print, and the verdict on the bands. Their
  generated files have dates, repeals and citations at every depth, and decimals in every form.
- Tests show that a valid amendment is accepted and passes the checks above, and where its text goes.
- Every warning is only tested, whether it's of an amendment that's overridden, hidden or cut short, or of
  unchecked thresholds. So is the rule that an Act names each scheduled amendment that it hides, however
  its versions overlap.
- Tests show which amendments a late section takes over, that they're copied as written, and that every
  view then has the values that recording it in its turn would have given. They also show that `amend`
  and `enact` both accept a late table just when some order fits the bands that it takes over.
- Tests cover reading an Act, with its dates, citations and indents, and which provisions are refused.
  They show that the order of its provisions changes no value, nor whether it's accepted, that it gives
  the values that `amend` would, and that its new bands are accepted whenever some order fits.
- Simulations show that a refused amendment or Act leaves the file alone, and that saving survives a
  crash, a power cut and a second run at the same time.
- Scripts run the built command on the large files under Limits, and on the examples on this page.

## Working on it
Run `stet prove --thorough` for the proofs, and `stet test --thorough --scripts` for the tests. The command
begins in src/main.stet, and each job has a file in src/ to read first.

| Job | Read first | Then |
|-|-|-|
| The tree and its dates | tree.stet | dates.stet, walk.stet, syntax.stet |
| `show` and `get` | query.stet, lookup.stet | view.stet, paths.stet |
| `changes` and `revisions` | changes.stet | changes/, which has their spec |
| `amend` and `enact` | amend.stet, enact.stet | placement.stet, later.stet, planner.stet |
| Checking and placing bands | bands.stet | fitting.stet |
| Warnings | warnings.stet | blame.stet, spells.stet |

A module's tests are beside it, those of whole commands are in src/commands/, and the scripts are in
test/. The longer proofs are in the folders named proofs/ under src/.
