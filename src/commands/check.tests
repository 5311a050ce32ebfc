import server/scenarios { CommandResult, run_command, write_file }
import ../main { with_tool }
import ./fixtures { example, printed, refused, unchecked }

test "a file whose bands are out of order on any date is refused" with scenarios {
  with_tool(() => {
    expect run_command("check r.tax") == printed("ok")
    write_file("r.tax", example.replace("40000", "150000.0"))
    expect run_command(each("check r.tax", "show r.tax currency --on 2020-01-01")) == refused(
      "r.tax: in income_tax.bands on 2022-01-01, as known on 2021-11-02, "
        + "the threshold of top (150000) isn't above that of higher (150000.0)"
    )
  })
}

test "thresholds in a plain section get a warning from check, and once from amend" with scenarios {
  with_tool(() => {
    when = "--new --from 2022-01-01 --enacted 2021-11-01"
    expect run_command("amend r.tax stamp.bands.a '\{ threshold = 5 }' {when}").stderr == ""

    second = "amend r.tax stamp.bands.b '\{ threshold = 1; rate = 2% }' {when}"
    expect run_command("{second} --dry-run").stderr == unchecked("stamp.bands")
    expect run_command(second) == CommandResult {
      stdout: "amended stamp.bands.b from 2022-01-01 enacted 2021-11-01\n",
      stderr: unchecked("stamp.bands"),
    }

    expect run_command("check r.tax")
      == CommandResult { stdout: "ok\n", stderr: unchecked("stamp.bands") }

    quiet = run_command(
      each(
        "amend r.tax stamp.bands.c.threshold 0 {when}",
        "show r.tax",
        "changes r.tax --from 2020-01-01 --to 2030-01-01",
        "revisions r.tax --on 2024-01-01 --from 2020-01-01 --to 2030-01-01",
      )
    )
    expect quiet.exit_code == 0 and quiet.stderr == ""
  })
}

// Thresholds to write in s, and the plain section, if any, with how many members they count for.
table Holder    | source: Str                                     | section: Str                    | members: Int {
  top           | "threshold = 1"                                 | ""                              | 0
  member        | `a { threshold = 1 }`                           | "s"                             | 1
  expired       | `b { threshold = 2 from 2000-01-01 through 2000-01-01 enacted 2000-01-01 }` | "s" | 1
  later_version | `c {} c from 2030-01-01 enacted 2030-01-01 { threshold = 3 }` | "s"               | 1
  deeper        | `d { x { threshold = 4 } }`                     | "s.d"                           | 1
  deeper_pair   | `e { x { threshold = 5 } y { threshold = 6 } }` | "s.e"                           | 2
  in_table      | `f [ x { threshold = 7 } y { threshold = 8 } ]` | ""                              | 0
  in_band       | `g [ x { threshold = 9; p { threshold = 1 } q { threshold = 0 } } ]` | "s.g.x"    | 2
}

test "check warns once of each path at which one version has two members with thresholds" (
  versions: [Set<Holder>; 3],
) with scenarios {
  var source: Text = `other { threshold = 0 }`, expected = Set<Text>()
  for index, holders in versions {
    source += " s from 202{index}-01-01 enacted 2020-01-01 \{ "
      + holders.map(holder => holder.source).join("; ")
      + " }"
    for section, found in holders.keys().group_by(holder => Text(holder.section)) {
      if section != "" and found.sum(holder => holder.members) >= 2 {
        expected.add(unchecked(section).trim())
      }
    }
  }

  with_tool(() => {
    write_file("s.tax", source)
    checked = run_command("check s.tax")
    expect checked.exit_code == 0 and checked.stdout == "ok\n"
    expect checked.stderr.lines().sorted().join("\n") == expected.keys().sorted().join("\n")
  })
}
