// These tests run the real main on a simulated machine.
import server/scenarios {
  CommandResult, check_all_or_nothing, check_concurrent, read_file, run_command, start_command,
  write_file,
}

const example: Str = embed "../examples/ruritania.tax"

fn with_tool(scene: fn()) {
  scenarios.run(main, autostart: false, files: [("r.tax", example)], scene)
}

fn printed(lines: Str) -> CommandResult { CommandResult { stdout: lines + "\n" } }

fn refused(message: Str) -> CommandResult {
  CommandResult { exit_code: 1, stderr: "taxparams: {message}\n" }
}

test "show prints the whole tree" with scenarios {
  with_tool(() => {
    expect run_command("show r.tax --on 2020-08-01 --known 2020-08-01") == printed("""
      # In force on 2020-08-01, as known on 2020-08-01
      currency = "RUR"
      income_tax cite "Income Tax Act 2019" \{
        allowance = 15000.00 from 2020-04-01 through 2020-09-30 enacted 2020-03-20 cite "Emergency Relief Act 2020 s.1"
        bands from 2020-01-01 enacted 2019-11-05 cite "Finance Act 2019 s.4" [
          basic \{
            threshold = 0
            rate = 20%
          }
          higher \{
            threshold = 37500
            rate = 40%
          }
          top \{
            threshold = 150000
            rate = 45.0%
          }
        ]
      }
      sales_tax from 2020-07-01 through 2020-12-31 enacted 2020-06-29 cite "Stimulus Act 2020" \{
        standard = 0.160
        reduced = 0.050
      }
      """)
  })
}

test "show prints one path, as it was known earlier" with scenarios {
  with_tool(() => {
    expect run_command("show r.tax sales_tax.reduced --on 2020-08-01 --known 2020-06-28")
      == printed("""
        # In force on 2020-08-01, as known on 2020-06-28
        sales_tax from 2020-01-01 enacted 2019-11-05 cite "Sales Tax Act 2019" \{
          reduced = 0.070
        }
        """)
  })
}

test "both days default to today" with scenarios {
  with_tool(() => {
    today = time.date(Clock.now())
    expect run_command("show r.tax currency")
      == printed("# In force on {today}, as known on {today}\ncurrency = \"RUR\"")
  })
}

test "changes lists each step after the first day and up to the last" with scenarios {
  with_tool(() => {
    command = "changes r.tax income_tax --from 2020-01-01 --to 2021-01-01 --known 2021-06-14"
    expect run_command(command) == printed("""
      2020-04-01 income_tax.allowance: 12000.00 -> 15000.00 cite "Emergency Relief Act 2020 s.1"
      2020-10-01 income_tax.allowance: 15000.00 -> 12000.00 cite "Finance Act 2019 s.3"
      2021-01-01 income_tax.allowance: 12000.00 -> 12500.00 cite "Finance Act 2020 s.2"
      """)
    expect run_command("changes r.tax --from 2020-01-02 --to 2020-01-01").exit_code == 2
  })
}

test "revisions lists how one day's values were revised" with scenarios {
  with_tool(() => {
    command = "revisions r.tax --on 2021-02-01 --from 2020-01-01 --to 2022-12-31"
    expect run_command(command) == printed("""
      2020-11-03 income_tax.allowance: 12000.00 -> 12500.00 cite "Finance Act 2020 s.2"
      2021-06-15 income_tax.allowance: 12500.00 -> 12570.00 cite "Correction Act 2021"
      """)
  })
}

test "a file whose bands are out of order on any date is refused" with scenarios {
  with_tool(() => {
    expect run_command("check r.tax") == printed("ok")
    write_file("r.tax", example.replace("40000", "150000.0"))
    expect run_command(each("check r.tax", "show r.tax currency --on 2020-01-01")) == refused(
      "r.tax: in income_tax.bands on 2022-01-01, as known on 2021-11-02, "
        + "the threshold of top (150000) isn't above that of higher (150000.0)"
    )
  })
}

test "amend refuses such a file too, even with an amendment that would mend it" with scenarios {
  with_tool(() => {
    clashing = example.replace("40000", "150000")
    write_file("r.tax", clashing)
    expect run_command(
      "amend r.tax income_tax.bands.top.threshold 200000 --from 2022-01-01 --enacted 2021-11-02"
    )
      == refused(
        "r.tax: in income_tax.bands on 2022-01-01, as known on 2021-11-02, "
          + "the threshold of top (150000) isn't above that of higher (150000)"
      )
    expect read_file("r.tax") == clashing
  })
}

const uprating = "amend r.tax income_tax.allowance 13000.00 --from 2023-01-01 --enacted 2022-11-01"

test "amend adds one line, and a dry run only prints the result" with scenarios {
  with_tool(() => {
    line = `  allowance = 13000.00 from 2023-01-01 enacted 2022-11-01 cite "Act 7"`
    amended = example.replace("# Backdated.\n", "# Backdated.\n{line}\n")
    expect run_command("{uprating} --cite 'Act 7' --dry-run") == CommandResult { stdout: amended }
    expect read_file("r.tax") == example
    expect run_command("{uprating} --cite 'Act 7'")
      == printed("amended income_tax.allowance from 2023-01-01 enacted 2022-11-01")
    expect read_file("r.tax") == amended
  })
}

test "a refused amendment leaves the file alone" with scenarios {
  with_tool(() => {
    expect run_command(uprating.replace("allowance", "bands.top.threshold")) == refused(
      "r.tax wasn't amended: in income_tax.bands on 2023-01-01, as known on 2022-11-01, "
        + "the threshold of top (13000.00) isn't above that of higher (40000)"
    )
    expect run_command("{uprating} --through 2022-12-31").exit_code == 2
    expect read_file("r.tax") == example
    expect run_command(uprating.replace("r.tax", "x")).exit_code == 2
    expect read_file("x") is none
  })
}

test "a name is only added with --new" with scenarios {
  with_tool(() => {
    command = "amend r.tax levy -0.5% --from 2023-01-01 --through 2023-06-30 --enacted 2022-11-01"
    expect run_command(command)
      == refused("r.tax wasn't amended: nothing is named levy on 2023-01-01; --new would add it")
    expect run_command("{command} --new").exit_code == 0
    expect read_file("r.tax")
      == example + "levy = -0.5% from 2023-01-01 through 2023-06-30 enacted 2022-11-01\n"
  })
}

test "a path stays unknown until it's enacted" with scenarios {
  with_tool(() => {
    command = each(
      "show r.tax carbon --on 2024-01-01 --known",
      "changes r.tax carbon --from 2020-01-01 --to 2030-01-01 --known",
      "revisions r.tax carbon --on 2024-01-01 --from 2020-01-01 --to",
    )
    unknown = refused("r.tax: nothing is named carbon, as known on 2023-10-31")
    expect run_command("{command} 2023-10-31") == unknown
    expect run_command(
      "amend r.tax carbon.rate 25.00 --new --from 2024-01-01 --enacted 2023-11-01"
    ).exit_code == 0
    expect run_command("{command} 2023-10-31") == unknown
    expect run_command("{command} 2023-11-01").stdout.contains("25.00")
  })
}

test "a path that's enacted but not yet in force has an empty view" with scenarios {
  with_tool(() => {
    expect run_command("show r.tax sales_tax.reduced --on 2019-12-31 --known 2019-11-05")
      == printed("# In force on 2019-12-31, as known on 2019-11-05")
  })
}

test "a path doesn't show a value that once had the name of its section" with scenarios {
  with_tool(() => {
    write_file("s.tax", `s { a = 1 } s from 2021-01-01 enacted 2020-01-01 { a { b = 2 } }`)
    expect run_command("show s.tax s.a.b --on 2020-06-01 --known 2020-06-01")
      == printed("# In force on 2020-06-01, as known on 2020-06-01")
    expect run_command("changes s.tax s.a.b --from 2020-01-01 --to 2022-01-01 --known 2020-06-01")
      == printed("2021-01-01 s.a.b: none -> 2")
  })
}

test "an amendment beneath a temporary value is saved with a warning" with scenarios {
  with_tool(() => {
    expect run_command("amend r.tax sales_tax.reduced 0.08 --from 2020-09-01 --enacted 2020-08-01")
      == CommandResult {
        stdout: "amended sales_tax.reduced from 2020-09-01 enacted 2020-08-01\n",
        stderr: "taxparams: warning: another version overrides this one on its first day\n",
      }

    expect run_command("show r.tax --on 2021-01-01").stdout.contains("reduced = 0.08 from")
  })
}

const late_act = "--from 2022-01-01 --enacted 2021-11-01"
const both_rates = `'{ standard = 0.20; reduced = 0.08 }'`

const amended_rates = """
  sales_tax from 2020-01-01 enacted 2019-11-05 \{
    standard = 0.190
    standard = 0.210 from 2024-01-01 enacted 2023-11-01 cite "Act 2023"
    reduced = 0.070
    reduced = 0.075 from 2021-06-01 enacted 2022-03-01
  }
  """

test "a section that's recorded late keeps a rate that was enacted after it" with scenarios {
  with_tool(() => {
    write_file("r.tax", amended_rates)
    recorded = run_command("amend r.tax sales_tax {both_rates} {late_act} --cite 'Act 2021'")
    expect run_command("show r.tax --on 2024-06-01 --known 2024-06-01") == printed("""
      # In force on 2024-06-01, as known on 2024-06-01
      sales_tax from 2022-01-01 enacted 2021-11-01 cite "Act 2021" \{
        standard = 0.210 from 2024-01-01 enacted 2023-11-01 cite "Act 2023"
        reduced = 0.08
      }
      """)

    command = "revisions r.tax sales_tax.standard --on 2024-06-01 --from 2021-01-01 --to 2024-06-01"
    expect run_command(command) == printed("""
      2021-11-01 sales_tax.standard: 0.190 -> 0.20 cite "Act 2021"
      2023-11-01 sales_tax.standard: 0.20 -> 0.210 cite "Act 2023"
      """)

    expect recorded.exit_code == 0
    expect recorded.stdout == "amended sales_tax from 2022-01-01 enacted 2021-11-01\n"
    expect recorded.stderr
      == "taxparams: took over sales_tax.standard from 2024-01-01 enacted 2023-11-01\n"
        + "taxparams: warning: this replaces the whole section, with an amendment in it that starts "
        + "or was enacted later: sales_tax.reduced from 2021-06-01 enacted 2022-03-01\n"
  })
}

test "a repeal that's recorded late is refused if later law needs the section" with scenarios {
  with_tool(() => {
    write_file("r.tax", amended_rates)
    expect run_command("amend r.tax sales_tax repealed {late_act}") == refused(
      "r.tax wasn't amended: sales_tax.standard from 2024-01-01 enacted 2023-11-01 can't be taken "
        + "over: sales_tax isn't a permanent section on 2024-01-01, as known on 2023-11-01"
    )
    expect read_file("r.tax") == amended_rates
  })
}

test "a table that's recorded late is refused if a later threshold doesn't fit" with scenarios {
  with_tool(() => {
    source = """
      bands from 2020-01-01 enacted 2019-11-05 [
        basic \{ threshold = 0; rate = 20% }
        higher \{
          threshold = 37500
          threshold = 60000 from 2024-01-01 enacted 2023-11-01
          rate = 40%
        }
      ]
      """
    rows = `basic { threshold = 0; rate = 20% } higher { threshold = 40000; rate = 40% } `
      + `top { threshold = 50000; rate = 45% }`
    write_file("b.tax", source)
    expect run_command("amend b.tax bands '[ {rows} ]' {late_act}") == refused(
      "b.tax wasn't amended: in bands on 2024-01-01, as known on 2023-11-01, "
        + "the threshold of top (50000) isn't above that of higher (60000)\n"
        + "the table takes over bands.higher.threshold from 2024-01-01 enacted 2023-11-01"
    )
    expect read_file("b.tax") == source
  })
}

test "a section that ends a temporary value early is saved with a warning" with scenarios {
  with_tool(() => {
    relief = "0.00 --from 2022-01-01 --through 2022-12-31 --enacted 2021-12-01"
    expect run_command("amend r.tax sales_tax.reduced {relief}").exit_code == 0

    value = each(both_rates, "repealed")
    expect run_command("amend r.tax sales_tax {value} --from 2022-07-01 --enacted 2022-05-01")
      == CommandResult {
        stdout: "amended sales_tax from 2022-07-01 enacted 2022-05-01\n",
        stderr: "taxparams: warning: this cuts short a temporary version: "
          + "sales_tax.reduced from 2022-01-01 through 2022-12-31 enacted 2021-12-01\n",
      }

    expect not run_command("show r.tax sales_tax --on 2022-07-01 --known 2022-07-01").stdout
      .contains("0.00")
  })
}

fn unchecked(path: Str) -> Text {
  "taxparams: warning: {path} isn't a band table, so its thresholds aren't checked\n"
}

test "thresholds in a plain section get a warning from check, and once from amend" with scenarios {
  with_tool(() => {
    when = "--new --from 2022-01-01 --enacted 2021-11-01"
    expect run_command("amend r.tax stamp.bands.a '\{ threshold = 5 }' {when}").stderr == ""

    second = "amend r.tax stamp.bands.b '\{ threshold = 1; rate = 2% }' {when}"
    expect run_command("{second} --dry-run").stderr == unchecked("stamp.bands")
    expect run_command(second) == CommandResult {
      stdout: "amended stamp.bands.b from 2022-01-01 enacted 2021-11-01\n",
      stderr: unchecked("stamp.bands"),
    }

    expect run_command("check r.tax")
      == CommandResult { stdout: "ok\n", stderr: unchecked("stamp.bands") }

    quiet = run_command(
      each(
        "amend r.tax stamp.bands.c.threshold 0 {when}",
        "show r.tax",
        "changes r.tax --from 2020-01-01 --to 2030-01-01",
        "revisions r.tax --on 2024-01-01 --from 2020-01-01 --to 2030-01-01",
      )
    )
    expect quiet.exit_code == 0 and quiet.stderr == ""
  })
}

// Thresholds to write in s, and the plain section, if any, with how many members they count for.
table Holder    | source: Str                                     | section: Str                    | members: Int {
  top           | "threshold = 1"                                 | ""                              | 0
  member        | `a { threshold = 1 }`                           | "s"                             | 1
  expired       | `b { threshold = 2 from 2000-01-01 through 2000-01-01 enacted 2000-01-01 }` | "s" | 1
  later_version | `c {} c from 2030-01-01 enacted 2030-01-01 { threshold = 3 }` | "s"               | 1
  deeper        | `d { x { threshold = 4 } }`                     | "s.d"                           | 1
  deeper_pair   | `e { x { threshold = 5 } y { threshold = 6 } }` | "s.e"                           | 2
  in_table      | `f [ x { threshold = 7 } y { threshold = 8 } ]` | ""                              | 0
  in_band       | `g [ x { threshold = 9; p { threshold = 1 } q { threshold = 0 } } ]` | "s.g.x"    | 2
}

test "check warns once of each path at which one version has two members with thresholds" (
  versions: [Set<Holder>; 3],
) with scenarios {
  var source: Text = `other { threshold = 0 }`, expected = Set<Text>()
  for index, holders in versions {
    source += " s from 202{index}-01-01 enacted 2020-01-01 \{ "
      + holders.map(holder => holder.source).join("; ")
      + " }"
    for section, found in holders.keys().group_by(holder => Text(holder.section)) {
      if section != "" and found.sum(holder => holder.members) >= 2 {
        expected.add(unchecked(section).trim())
      }
    }
  }

  with_tool(() => {
    write_file("s.tax", source)
    checked = run_command("check s.tax")
    expect checked.exit_code == 0 and checked.stdout == "ok\n"
    expect checked.stderr.lines().sorted().join("\n") == expected.keys().sorted().join("\n")
  })
}

const taxes = """
  income_tax \{
    allowance = 12000.00 from 2020-01-01 enacted 2019-11-05
    bands from 2020-01-01 enacted 2019-11-05 [
      basic \{ threshold = 0; rate = 20% }
      higher \{ threshold = 40000; rate = 40% }
      top \{ threshold = 150000; rate = 45% }
    ]
  }
  sales_tax from 2020-01-01 enacted 2019-11-05 \{
    standard = 0.190
    reduced = 0.070
  }

  """

test "a late table is accepted if some order fits all the bands that it takes over" with scenarios {
  with_tool(() => {
    write_file(
      "t.tax",
      """
        t [
          x from 2020-01-01 through 2020-12-31 enacted 2019-11-01 \{ threshold = 5 }
          y from 2020-01-01 enacted 2019-11-02 \{
            threshold = 6
            threshold = 2 from 2021-01-01 enacted 2019-11-02
          }
        ]
        """,
    )
    table = `[ a { threshold = 3 } from 2022-01-01 enacted 2019-01-01 ]`
    outcome = run_command("amend t.tax t '{table}' --from 2020-01-01 --enacted 2019-01-01")
    expect outcome.stdout == "amended t from 2020-01-01 enacted 2019-01-01\n"
    expect outcome.exit_code == 0 and outcome.stderr.contains("took over t.y")
    expect run_command("show t.tax --on 2022-01-01 --known 2022-01-01") == printed("""
      # In force on 2022-01-01, as known on 2022-01-01
      t from 2020-01-01 enacted 2019-01-01 [
        y from 2020-01-01 enacted 2019-11-02 \{
          threshold = 2 from 2021-01-01 enacted 2019-11-02
        }
        a from 2022-01-01 enacted 2019-01-01 \{
          threshold = 3
        }
      ]
      """)
  })
}

const act_head = `enacted 2022-11-01 from 2023-01-01 cite "Finance Act 2022"`

const finance_act = """
  # The budget for 2023.
  {act_head}
  income_tax.allowance = 13000.00 cite "s.1"
  new income_tax.bands.middle \{ threshold = 45000; rate = 30% } cite "s.2"
  income_tax.bands.higher.threshold = 160000
  income_tax.bands.top.threshold = 200000
  sales_tax.reduced = 0.00 from 2023-04-01 through 2023-09-30
  sales_tax from 2023-07-01 \{
    standard = 0.20
    reduced = 0.080
  }

  """

fn run_enact(source: Str, law: Str, options: Str = "") -> CommandResult {
  write_file("r.tax", source)
  write_file("fa.act", law)
  run_command("enact r.tax fa.act {options}")
}

test "enact records a whole Act, and a second run changes nothing" with scenarios {
  with_tool(() => {
    lines = """
      amended income_tax.allowance from 2023-01-01 enacted 2022-11-01
      amended income_tax.bands.middle from 2023-01-01 enacted 2022-11-01
      amended income_tax.bands.higher.threshold from 2023-01-01 enacted 2022-11-01
      amended income_tax.bands.top.threshold from 2023-01-01 enacted 2022-11-01
      amended sales_tax.reduced from 2023-04-01 through 2023-09-30 enacted 2022-11-01
      amended sales_tax from 2023-07-01 enacted 2022-11-01
      """
    expect run_enact(taxes, finance_act) == printed(lines)

    saved = read_file("r.tax")
    expect run_command("enact r.tax fa.act")
      == printed(lines.replace("amended", "already recorded"))
    expect read_file("r.tax") == saved
    expect run_command("show r.tax --on 2023-08-01 --known 2022-11-01") == printed("""
      # In force on 2023-08-01, as known on 2022-11-01
      income_tax \{
        allowance = 13000.00 from 2023-01-01 enacted 2022-11-01 cite "Finance Act 2022 s.1"
        bands from 2020-01-01 enacted 2019-11-05 [
          basic \{
            threshold = 0
            rate = 20%
          }
          middle from 2023-01-01 enacted 2022-11-01 cite "Finance Act 2022 s.2" \{
            threshold = 45000
            rate = 30%
          }
          higher \{
            threshold = 160000 from 2023-01-01 enacted 2022-11-01 cite "Finance Act 2022"
            rate = 40%
          }
          top \{
            threshold = 200000 from 2023-01-01 enacted 2022-11-01 cite "Finance Act 2022"
            rate = 45%
          }
        ]
      }
      sales_tax from 2023-07-01 enacted 2022-11-01 cite "Finance Act 2022" \{
        standard = 0.20
        reduced = 0.00 from 2023-04-01 through 2023-09-30 enacted 2022-11-01 cite "Finance Act 2022"
      }
      """)
  })
}

test "an Act with mistyped paths leaves the file alone, and each is named" with scenarios {
  with_tool(() => {
    law = """
      {act_head}
      income_tax.allowance = 13000.00 cite "s.1"
      income_tax.alowance = 13500.00 from 2024-01-01
      sales_tax.standrd = 0.20
      """
    expect run_enact(taxes, law, each("", "--dry-run")) == refused("""
      r.tax wasn't amended:
      fa.act:3: income_tax.alowance: nothing is named income_tax.alowance on 2024-01-01; `new` would add it
      fa.act:4: sales_tax.standrd: nothing is named sales_tax.standrd on 2023-01-01; `new` would add it
      """)
    expect read_file("r.tax") == taxes
  })
}

test "an Act that leaves bands out of order is refused" with scenarios {
  with_tool(() => {
    law = """
      {act_head}
      income_tax.bands.higher.threshold = 160000
      income_tax.bands.top.threshold = 200000 through 2023-12-31
      """
    expect run_enact(taxes, law) == refused(
      "r.tax wasn't amended: in income_tax.bands on 2024-01-01, as known on 2022-11-01, "
        + "the threshold of top (150000) isn't above that of higher (160000)"
    )
    expect read_file("r.tax") == taxes
  })
}

test "an old Act repeals a section and brings it back with later law" with scenarios {
  with_tool(() => {
    source = """
      levy from 2020-01-01 enacted 2019-11-05 \{
        rate = 1.0%
        rate = 2.50% from 2025-01-01 enacted 2024-11-01 cite "Act 2024"
      }
      """
    law = """
      cite "Act 2021" enacted 2021-11-01
      levy = repealed from 2022-01-01 cite "s.1"
      levy \{ rate = 2.0% } from 2023-01-01 cite "s.2"
      """
    expect run_enact(source, law) == CommandResult {
      stdout: "amended levy from 2022-01-01 enacted 2021-11-01\n"
        + "amended levy from 2023-01-01 enacted 2021-11-01\n",
      stderr: "taxparams: took over levy.rate from 2025-01-01 enacted 2024-11-01\n",
    }

    command = "changes r.tax --from 2021-01-01 --to 2025-12-31 --known 2025-01-01"
    expect run_command(command) == printed("""
      2022-01-01 levy.rate: 1.0% -> none cite "Act 2021 s.1"
      2023-01-01 levy.rate: none -> 2.0% cite "Act 2021 s.2"
      2025-01-01 levy.rate: 2.0% -> 2.50% cite "Act 2024"
      """)
  })
}

test "an Act may bring in a levy and also end it" with scenarios {
  with_tool(() => {
    law = """
      enacted 2022-11-01 from 2023-01-01 cite "Levy Act 2022"
      {each("", "new ")}levy = repealed from 2025-01-01 cite "s.9"
      new levy.rate = 1% cite "s.1"
      """
    expect run_enact("currency = \"RUR\"\n", law) == printed("""
      amended levy from 2025-01-01 enacted 2022-11-01
      amended levy.rate from 2023-01-01 enacted 2022-11-01
      """)

    command = "changes r.tax --from 2022-01-01 --to 2026-01-01 --known 2026-01-01"
    expect run_command(command) == printed("""
      2023-01-01 levy.rate: none -> 1% cite "Levy Act 2022 s.1"
      2025-01-01 levy.rate: 1% -> none cite "Levy Act 2022 s.9"
      """)
  })
}

test "a dry run of an Act only prints the result" with scenarios {
  with_tool(() => {
    start = "fees \{\n  filing = 10.00  # Per return.\n"
      + "  filing = 12.00 from 2023-01-01 enacted 2022-11-01\n"
    law = """
      enacted 2022-11-01
      fees.late = 7.50 from 2024-01-01  # The second step.
      fees.filing = 12.00 from 2023-01-01
      new fees.late = 5.00 from 2023-01-01 cite "Order 9"
      """
    expect run_enact(start + "}\n", law, "--dry-run") == printed(
      start
        + "  late = 5.00 from 2023-01-01 enacted 2022-11-01 cite \"Order 9\"\n"
        + "  late = 7.50 from 2024-01-01 enacted 2022-11-01\n}"
    )
    expect read_file("r.tax") == start + "}\n"
  })
}

test "each warning names its provision, and a second run gives the same ones" with scenarios {
  with_tool(() => {
    law = """
      enacted 2021-11-01 from 2022-01-01
      sales_tax.reduced = 0.05
      sales_tax \{ standard = 0.20; reduced = 0.08 }
      new stamp \{ a \{ threshold = 2 } b \{ threshold = 1 } }
      sales_tax.reduced = 0.00 through 2022-12-31
      """
    expected = "taxparams: warning: sales_tax.reduced from 2022-01-01 enacted 2021-11-01: "
      + "another version overrides this one on its first day\n"
      + "taxparams: warning: sales_tax from 2022-01-01 enacted 2021-11-01: this replaces the whole "
      + "section, with an amendment in it that starts or was enacted later: "
      + "sales_tax.reduced from 2021-06-01 enacted 2022-03-01\n"
    expect run_enact(amended_rates, law).stderr
      == "taxparams: took over sales_tax.standard from 2024-01-01 enacted 2023-11-01\n"
        + expected
        + unchecked("stamp")
    expect run_command("enact r.tax fa.act").stderr == expected
  })
}

test "an Act warns of a scheduled rate that its versions cancel together" with scenarios {
  with_tool(() => {
    source = """
      levy from 2020-01-01 enacted 2019-11-01 \{
        rate = 1%
        rate = 5% from 2024-01-01 enacted 2020-11-01
      }
      """
    law = """
      enacted 2021-11-01
      levy \{ rate = 2% } from 2022-01-01
      levy \{ rate = 3% } from 2023-01-01
      levy \{ rate = 0% } from 2024-01-01 through 2024-03-31
      """
    expect run_enact(source, law) == CommandResult {
      stdout: "amended levy from 2022-01-01 enacted 2021-11-01\n"
        + "amended levy from 2023-01-01 enacted 2021-11-01\n"
        + "amended levy from 2024-01-01 through 2024-03-31 enacted 2021-11-01\n",
      stderr: "taxparams: warning: levy from 2023-01-01 enacted 2021-11-01: this replaces the "
        + "whole section, with an amendment in it that starts or was enacted later: "
        + "levy.rate from 2024-01-01 enacted 2020-11-01\n",
    }
  })
}

test "a clause that starts a line of an Act has to be indented" with scenarios {
  with_tool(() => {
    (source, head) = ("allowance = 12000\nfee = 50\n", "enacted 2024-11-01 from 2025-01-01")
    rule = "starts a line, so it has to be indented further than the provision that it belongs to"
    expect run_enact(source, "{head}\nallowance = 13000\n\nfrom 2026-01-01\nfee = 60\n")
      == refused("fa.act:4:1: `from` {rule}")
    expect read_file("r.tax") == source
    expect run_enact(source, "{head}\ncite \"s.1\" allowance = 13000\ncite \"s.2\" fee = 60\n")
      == refused("fa.act:3:1: `cite` {rule}")
    expect read_file("r.tax") == source

    wrapped = """
      enacted 2024-11-01
      from 2025-01-01
      cite "Finance Act 2024"
      allowance = 13000
        from 2026-01-01
        cite "s.1"
      fee = 60
      """
    expect run_enact(source, wrapped, "--dry-run") == printed("""
      allowance = 12000
      allowance = 13000 from 2026-01-01 enacted 2024-11-01 cite "Finance Act 2024 s.1"
      fee = 50
      fee = 60 from 2025-01-01 enacted 2024-11-01 cite "Finance Act 2024"
      """)
  })
}

test "enact says which of its files is at fault" with scenarios {
  with_tool(() => {
    expect run_enact(taxes, "{act_head}\na b") == refused(`fa.act:2:3: expected =, { or [`)
    expect run_enact("a b", finance_act) == refused(`r.tax:1:3: expected =, { or [`)
    expect run_command(each("enact x fa.act", "enact r.tax x"))
      == CommandResult { exit_code: 2, stderr: "taxparams: x: no such file or folder\n" }
    expect run_command("enact r.tax").exit_code == 2
  })
}

test "whatever fails, the file has all of an Act or none of it" with scenarios {
  with_tool(() => {
    write_file("fa.act", finance_act)
    expect run_command("enact r.tax fa.act --dry-run").exit_code == 0
    check_all_or_nothing("enact r.tax fa.act")
  })
}

const levies = """
  note = "the \\"old\\" rate from 2020 \\\\ 2021" cite "Note 1"
  income_tax \{
    allowance = 12000.00 from 2020-01-01 enacted 2019-11-05
    allowance = 15000.00 from 2020-04-01 through 2020-09-30 enacted 2020-03-20
    allowance = 12570.00 from 2020-01-01 enacted 2020-11-15 cite "Correction Act 2020"
    bands [ basic \{ threshold = 0; rate = 20.0% } ]
    relief = 300.00 from 2022-02-01 through 2022-02-28 enacted 2021-11-01
  }
  levy from 2020-01-01 enacted 2019-11-05 \{ rate = 1.0% }
  levy = repealed from 2022-01-01 enacted 2021-11-01
  levy from 2023-01-01 enacted 2021-11-01 \{ rate = 2.0% }
  levy = repealed from 2023-01-01 through 2023-03-31 enacted 2021-12-01
  levy = repealed from 2026-01-01 enacted 2021-11-01
  """

fn run_get(source: Str, path: Str, on: Str, known: Str = "2022-06-01") -> CommandResult {
  write_file("g.tax", source)
  outcome = run_command("get g.tax {path} --on {on} --known {known}")
  expect read_file("g.tax") == source
  outcome
}

test "get prints one bare value" with scenarios {
  with_tool(() => {
    expect run_get(levies, "income_tax.allowance", "2020-10-01", "2020-10-01")
      == printed("12000.00")
    expect run_get(levies, "income_tax.bands.basic.rate", "2022-06-01") == printed("20.0%")
    expect run_get(levies, "note", "2022-06-01") == printed(`the "old" rate from 2020 \ 2021`)
    word = each("true", "false", "-007.50%")
    expect run_get("a = {word}", "a", "2022-06-01") == printed(word)
    expect run_get(`a = ""`, "a", "2022-06-01") == printed("")
    expect run_get(`a = "\"é\\\"\\"`, "a", "2022-06-01") == printed(`"é\"\`)
  })
}

test "get's days default to today" with scenarios {
  with_tool(() => {
    today = time.date(Clock.now())
    tomorrow = day_text(today.day_number() + 1)
    write_file(
      "g.tax",
      """
        a = 1 from {today} enacted {today}
        a = 2 from {tomorrow} enacted {today}
        a = 3 from {today} enacted {tomorrow}
        """,
    )
    expect run_command("get g.tax a") == printed("1")
  })
}

test "get tells a value that's yet to come from one that's gone" with scenarios {
  with_tool(() => {
    expect run_get(levies, "levy.rate", "2022-06-01")
      == refused("g.tax: levy.rate has no value on 2022-06-01; it next has one on 2023-04-01")
    expect run_get(levies, "income_tax.relief", "2022-01-31") == refused(
      "g.tax: income_tax.relief has no value on 2022-01-31; it next has one on 2022-02-01"
    )
    expect run_get(levies, "levy.rate", "2026-01-01", "2026-01-01")
      == refused("g.tax: levy.rate has no value on 2026-01-01, nor on any later day")
  })
}

test "get looks ahead as far as the last day there is" with scenarios {
  with_tool(() => {
    hidden = "a = 1; a = repealed from 0000-01-01 enacted 2020-01-01 through"
    expect run_get("{hidden} 9999-12-30", "a", "0000-01-01")
      == refused("g.tax: a has no value on 0000-01-01; it next has one on 9999-12-31")
    on = each("0000-01-01", "9999-12-31")
    expect run_get("{hidden} 9999-12-31", "a", on)
      == refused("g.tax: a has no value on {on}, nor on any later day")
  })
}

test "get doesn't look ahead to what was enacted after its day of knowledge" with scenarios {
  with_tool(() => {
    command = "get g.tax levy.rate --on 2026-01-01 --known"
    before = run_get(levies, "levy.rate", "2026-01-01", "2026-10-31")
    expect run_command("amend g.tax levy '\{ rate = 3% }' --from 2027-01-01 --enacted 2026-11-01")
      == printed("amended levy from 2027-01-01 enacted 2026-11-01")
    expect run_command("{command} 2026-10-31") == before
    expect run_command("{command} 2026-11-01")
      == refused("g.tax: levy.rate has no value on 2026-01-01; it next has one on 2027-01-01")
  })
}

test "get calls a path a section just when show prints one there" with scenarios {
  with_tool(() => {
    path = each("income_tax.bands", "income_tax")
    expect run_get(levies, path, "2022-06-01") == refused("g.tax: {path} is a section, not a value")
    expect run_get(levies, "levy", "2022-06-01")
      == refused("g.tax: levy has no value on 2022-06-01, nor on any later day")

    changing = """
      s \{ a cite "Act" \{ b = repealed from 2021-01-01 enacted 2020-01-01 } }
      s from 2022-01-01 enacted 2020-01-01 \{ a = 1 }
      """
    expect run_get(changing, "s.a", "2020-12-31")
      == refused("g.tax: s.a has no value on 2020-12-31; it next has one on 2022-01-01")
    expect run_get(changing, "s.a", "2021-01-01") == refused("g.tax: s.a is a section, not a value")
  })
}

test "get needs a path, and refuses the paths and files that show does" with scenarios {
  with_tool(() => {
    expect run_get(levies, "income_tax.alowance", "2022-06-01")
      == refused("g.tax: nothing is named income_tax.alowance, as known on 2022-06-01")
    expect run_command("get g.tax").exit_code == 2
    expect run_command("get g.tax note --on 2021-02-29").exit_code == 2

    write_file("syntax.tax", "a = 1\nb")
    write_file("bands.tax", example.replace("40000", "150000"))
    arguments = each(
      "g.tax income_tax.relief --known 2021-10-31",
      "g.tax note.x",
      "g.tax levy.",
      "g.tax ''",
      "syntax.tax a",
      "bands.tax currency",
      "missing.tax a",
    )
    shown = run_command("show {arguments}")
    expect shown.exit_code != 0
    expect run_command("get {arguments}") == shown
  })
}

table Concurrent | arguments: Str {
  allowance      | uprating
  rival          | "amend r.tax income_tax.allowance 1 --from 2023-01-01 --enacted 2022-11-01"
  repeal         | "amend r.tax sales_tax repealed --from 2023-01-01 --enacted 2022-11-01"
  whole_act      | "enact r.tax fa.act"
  show           | "show r.tax --on 2024-01-01 --known 2024-01-01"
  get            | "get r.tax income_tax.allowance --on 2024-01-01 --known 2024-01-01"
}

test "two commands at once act as if one ran after the other" (
  first: Concurrent,
  second: Concurrent,
) with scenarios {
  with_tool(() => {
    write_file("fa.act", finance_act)
    check_concurrent(first.arguments, second.arguments)
  })
}

test "whatever fails, the file is the old one or the amended one" with scenarios {
  with_tool(() => check_all_or_nothing(uprating))
}

test "each failure has its message and exit code" with scenarios {
  with_tool(() => {
    write_file("bad.tax", "a = 1\nb")
    expect run_command("show bad.tax") == refused(`bad.tax:2:2: expected =, { or [`)
    expect run_command("show r.tax currency.x --known 2021-01-01")
      == refused("r.tax: nothing is named currency.x, as known on 2021-01-01")
    expect run_command("show x")
      == CommandResult { exit_code: 2, stderr: "taxparams: x: no such file or folder\n" }
    expect run_command("show r.tax --on 2021-02-29").exit_code == 2
    expect run_command("--help").stdout.contains("usage")
  })
}

test "a reader that goes away ends the tool with 141" with scenarios {
  with_tool(() => {
    process = start_command("show r.tax")
    process.close_output()
    expect process.wait_for_exit(1m) == 141
  })
}
