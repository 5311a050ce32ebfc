import server/scenarios { CommandResult, check_all_or_nothing, read_file, run_command, write_file }
import ../main { with_tool }
import ./fixtures { act_head, amended_rates, finance_act, printed, refused, unchecked }

const taxes = """
  income_tax \{
    allowance = 12000.00 from 2020-01-01 enacted 2019-11-05
    bands from 2020-01-01 enacted 2019-11-05 [
      basic \{ threshold = 0; rate = 20% }
      higher \{ threshold = 40000; rate = 40% }
      top \{ threshold = 150000; rate = 45% }
    ]
  }
  sales_tax from 2020-01-01 enacted 2019-11-05 \{
    standard = 0.190
    reduced = 0.070
  }

  """

fn run_enact(source: Str, law: Str, options: Str = "") -> CommandResult {
  write_file("r.tax", source)
  write_file("fa.act", law)
  run_command("enact r.tax fa.act {options}")
}

test "enact records a whole Act, and a second run changes nothing" with scenarios {
  with_tool(() => {
    lines = """
      amended income_tax.allowance from 2023-01-01 enacted 2022-11-01
      amended income_tax.bands.middle from 2023-01-01 enacted 2022-11-01
      amended income_tax.bands.higher.threshold from 2023-01-01 enacted 2022-11-01
      amended income_tax.bands.top.threshold from 2023-01-01 enacted 2022-11-01
      amended sales_tax.reduced from 2023-04-01 through 2023-09-30 enacted 2022-11-01
      amended sales_tax from 2023-07-01 enacted 2022-11-01
      """
    expect run_enact(taxes, finance_act) == printed(lines)

    saved = read_file("r.tax")
    expect run_command("enact r.tax fa.act")
      == printed(lines.replace("amended", "already recorded"))
    expect read_file("r.tax") == saved
    expect run_command("show r.tax --on 2023-08-01 --known 2022-11-01") == printed("""
      # In force on 2023-08-01, as known on 2022-11-01
      income_tax \{
        allowance = 13000.00 from 2023-01-01 enacted 2022-11-01 cite "Finance Act 2022 s.1"
        bands from 2020-01-01 enacted 2019-11-05 [
          basic \{
            threshold = 0
            rate = 20%
          }
          middle from 2023-01-01 enacted 2022-11-01 cite "Finance Act 2022 s.2" \{
            threshold = 45000
            rate = 30%
          }
          higher \{
            threshold = 160000 from 2023-01-01 enacted 2022-11-01 cite "Finance Act 2022"
            rate = 40%
          }
          top \{
            threshold = 200000 from 2023-01-01 enacted 2022-11-01 cite "Finance Act 2022"
            rate = 45%
          }
        ]
      }
      sales_tax from 2023-07-01 enacted 2022-11-01 cite "Finance Act 2022" \{
        standard = 0.20
        reduced = 0.00 from 2023-04-01 through 2023-09-30 enacted 2022-11-01 cite "Finance Act 2022"
      }
      """)
  })
}

test "an Act with mistyped paths leaves the file alone, and each is named" with scenarios {
  with_tool(() => {
    law = """
      {act_head}
      income_tax.allowance = 13000.00 cite "s.1"
      income_tax.alowance = 13500.00 from 2024-01-01
      sales_tax.standrd = 0.20
      """
    expect run_enact(taxes, law, each("", "--dry-run")) == refused("""
      r.tax wasn't amended:
      fa.act:3: income_tax.alowance: nothing is named income_tax.alowance on 2024-01-01; `new` would add it
      fa.act:4: sales_tax.standrd: nothing is named sales_tax.standrd on 2023-01-01; `new` would add it
      """)
    expect read_file("r.tax") == taxes
  })
}

test "an Act that leaves bands out of order is refused" with scenarios {
  with_tool(() => {
    law = """
      {act_head}
      income_tax.bands.higher.threshold = 160000
      income_tax.bands.top.threshold = 200000 through 2023-12-31
      """
    expect run_enact(taxes, law) == refused(
      "r.tax wasn't amended: in income_tax.bands on 2024-01-01, as known on 2022-11-01, "
        + "the threshold of top (150000) isn't above that of higher (160000)"
    )
    expect read_file("r.tax") == taxes
  })
}

test "an old Act repeals a section and brings it back with later law" with scenarios {
  with_tool(() => {
    source = """
      levy from 2020-01-01 enacted 2019-11-05 \{
        rate = 1.0%
        rate = 2.50% from 2025-01-01 enacted 2024-11-01 cite "Act 2024"
      }
      """
    law = """
      cite "Act 2021" enacted 2021-11-01
      levy = repealed from 2022-01-01 cite "s.1"
      levy \{ rate = 2.0% } from 2023-01-01 cite "s.2"
      """
    expect run_enact(source, law) == CommandResult {
      stdout: "amended levy from 2022-01-01 enacted 2021-11-01\n"
        + "amended levy from 2023-01-01 enacted 2021-11-01\n",
      stderr: "taxparams: took over levy.rate from 2025-01-01 enacted 2024-11-01\n",
    }

    command = "changes r.tax --from 2021-01-01 --to 2025-12-31 --known 2025-01-01"
    expect run_command(command) == printed("""
      2022-01-01 levy.rate: 1.0% -> none cite "Act 2021 s.1"
      2023-01-01 levy.rate: none -> 2.0% cite "Act 2021 s.2"
      2025-01-01 levy.rate: 2.0% -> 2.50% cite "Act 2024"
      """)
  })
}

test "an Act may bring in a levy and also end it" with scenarios {
  with_tool(() => {
    law = """
      enacted 2022-11-01 from 2023-01-01 cite "Levy Act 2022"
      {each("", "new ")}levy = repealed from 2025-01-01 cite "s.9"
      new levy.rate = 1% cite "s.1"
      """
    expect run_enact("currency = \"RUR\"\n", law) == printed("""
      amended levy from 2025-01-01 enacted 2022-11-01
      amended levy.rate from 2023-01-01 enacted 2022-11-01
      """)

    command = "changes r.tax --from 2022-01-01 --to 2026-01-01 --known 2026-01-01"
    expect run_command(command) == printed("""
      2023-01-01 levy.rate: none -> 1% cite "Levy Act 2022 s.1"
      2025-01-01 levy.rate: 1% -> none cite "Levy Act 2022 s.9"
      """)
  })
}

test "a dry run of an Act only prints the result" with scenarios {
  with_tool(() => {
    start = "fees \{\n  filing = 10.00  # Per return.\n"
      + "  filing = 12.00 from 2023-01-01 enacted 2022-11-01\n"
    law = """
      enacted 2022-11-01
      fees.late = 7.50 from 2024-01-01  # The second step.
      fees.filing = 12.00 from 2023-01-01
      new fees.late = 5.00 from 2023-01-01 cite "Order 9"
      """
    expect run_enact(start + "}\n", law, "--dry-run") == printed(
      start
        + "  late = 5.00 from 2023-01-01 enacted 2022-11-01 cite \"Order 9\"\n"
        + "  late = 7.50 from 2024-01-01 enacted 2022-11-01\n}"
    )
    expect read_file("r.tax") == start + "}\n"
  })
}

test "each warning names its provision, and a second run gives the same ones" with scenarios {
  with_tool(() => {
    law = """
      enacted 2021-11-01 from 2022-01-01
      sales_tax.reduced = 0.05
      sales_tax \{ standard = 0.20; reduced = 0.08 }
      new stamp \{ a \{ threshold = 2 } b \{ threshold = 1 } }
      sales_tax.reduced = 0.00 through 2022-12-31
      """
    expected = "taxparams: warning: sales_tax.reduced from 2022-01-01 enacted 2021-11-01: "
      + "another version overrides this one on its first day\n"
      + "taxparams: warning: sales_tax from 2022-01-01 enacted 2021-11-01: this replaces the whole "
      + "section, with an amendment in it that starts or was enacted later: "
      + "sales_tax.reduced from 2021-06-01 enacted 2022-03-01\n"
    expect run_enact(amended_rates, law).stderr
      == "taxparams: took over sales_tax.standard from 2024-01-01 enacted 2023-11-01\n"
        + expected
        + unchecked("stamp")
    expect run_command("enact r.tax fa.act").stderr == expected
  })
}

test "an Act warns of a scheduled rate that its versions cancel together" with scenarios {
  with_tool(() => {
    source = """
      levy from 2020-01-01 enacted 2019-11-01 \{
        rate = 1%
        rate = 5% from 2024-01-01 enacted 2020-11-01
      }
      """
    law = """
      enacted 2021-11-01
      levy \{ rate = 2% } from 2022-01-01
      levy \{ rate = 3% } from 2023-01-01
      levy \{ rate = 0% } from 2024-01-01 through 2024-03-31
      """
    expect run_enact(source, law) == CommandResult {
      stdout: "amended levy from 2022-01-01 enacted 2021-11-01\n"
        + "amended levy from 2023-01-01 enacted 2021-11-01\n"
        + "amended levy from 2024-01-01 through 2024-03-31 enacted 2021-11-01\n",
      stderr: "taxparams: warning: levy from 2023-01-01 enacted 2021-11-01: this replaces the "
        + "whole section, with an amendment in it that starts or was enacted later: "
        + "levy.rate from 2024-01-01 enacted 2020-11-01\n",
    }
  })
}

const food_relief = """
  fee = 50
  vat \{
    food \{
      rate = 7%
      rate = 0% from 2024-01-01 through 2024-06-30 enacted 2022-01-01
    }
  }
  """

test "of two nested provisions that hide a temporary rate, the outer one warns" with scenarios {
  with_tool(() => {
    law = """
      enacted 2022-11-01
      vat.food = repealed from 2023-01-01
      vat \{ standard = 20% } from 2024-01-01
      """
    expect run_enact(food_relief, law) == CommandResult {
      stdout: "amended vat.food from 2023-01-01 enacted 2022-11-01\n"
        + "amended vat from 2024-01-01 enacted 2022-11-01\n",
      stderr: "taxparams: warning: vat from 2024-01-01 enacted 2022-11-01: this cuts short a "
        + "temporary version: vat.food.rate from 2024-01-01 through 2024-06-30 enacted 2022-01-01\n",
    }
  })
}

test "an Act that makes a section of a value is refused" with scenarios {
  with_tool(() => {
    law = "enacted 2022-11-01 from 2023-01-01\nvat.food.rate = 8%\nfee \{ paper = 60 }\n"
    expect run_enact(food_relief, law)
      == refused("r.tax wasn't amended:\nfa.act:3: fee: fee can't be both a value and a section")
  })
}

test "a clause that starts a line of an Act has to be indented" with scenarios {
  with_tool(() => {
    (source, head) = ("allowance = 12000\nfee = 50\n", "enacted 2024-11-01 from 2025-01-01")
    rule = "starts a line, so it has to be indented further than the provision that it belongs to"
    expect run_enact(source, "{head}\nallowance = 13000\n\nfrom 2026-01-01\nfee = 60\n")
      == refused("fa.act:4:1: `from` {rule}")
    expect read_file("r.tax") == source
    expect run_enact(source, "{head}\ncite \"s.1\" allowance = 13000\ncite \"s.2\" fee = 60\n")
      == refused("fa.act:3:1: `cite` {rule}")
    expect read_file("r.tax") == source

    wrapped = """
      enacted 2024-11-01
      from 2025-01-01
      cite "Finance Act 2024"
      allowance = 13000
        from 2026-01-01
        cite "s.1"
      fee = 60
      """
    expect run_enact(source, wrapped, "--dry-run") == printed("""
      allowance = 12000
      allowance = 13000 from 2026-01-01 enacted 2024-11-01 cite "Finance Act 2024 s.1"
      fee = 50
      fee = 60 from 2025-01-01 enacted 2024-11-01 cite "Finance Act 2024"
      """)
  })
}

test "enact says which of its files is at fault" with scenarios {
  with_tool(() => {
    expect run_enact(taxes, "{act_head}\na b") == refused(`fa.act:2:3: expected =, { or [`)
    expect run_enact("a b", finance_act) == refused(`r.tax:1:3: expected =, { or [`)
    expect run_command(each("enact x fa.act", "enact r.tax x"))
      == CommandResult { exit_code: 2, stderr: "taxparams: x: no such file or folder\n" }
    expect run_command("enact r.tax").exit_code == 2
  })
}

test "whatever fails, the file has all of an Act or none of it" with scenarios {
  with_tool(() => {
    write_file("fa.act", finance_act)
    expect run_command("enact r.tax fa.act --dry-run").exit_code == 0
    check_all_or_nothing("enact r.tax fa.act")
  })
}
