import server/scenarios { CommandResult, check_all_or_nothing, read_file, run_command, write_file }
import ../main { with_tool }
import ./fixtures { both_rates, example, orders_of_2022, printed, refused, uprating }

test "amend refuses such a file too, even with an amendment that would mend it" with scenarios {
  with_tool(() => {
    clashing = example.replace("40000", "150000")
    write_file("r.tax", clashing)
    expect run_command(
      "amend r.tax income_tax.bands.top.threshold 200000 --from 2022-01-01 --enacted 2021-11-02"
    )
      == refused(
        "r.tax: in income_tax.bands on 2022-01-01, as known on 2021-11-02, "
          + "the threshold of top (150000) isn't above that of higher (150000)"
      )
    expect read_file("r.tax") == clashing
  })
}

test "amend adds one line, and a dry run only prints the result" with scenarios {
  with_tool(() => {
    line = `  allowance = 13000.00 from 2023-01-01 enacted 2022-11-01 cite "Act 7"`
    amended = example.replace("# Backdated.\n", "# Backdated.\n{line}\n")
    expect run_command("{uprating} --cite 'Act 7' --dry-run") == CommandResult { stdout: amended }
    expect read_file("r.tax") == example
    expect run_command("{uprating} --cite 'Act 7'")
      == printed("amended income_tax.allowance from 2023-01-01 enacted 2022-11-01")
    expect read_file("r.tax") == amended
  })
}

test "a refused amendment leaves the file alone" with scenarios {
  with_tool(() => {
    expect run_command(uprating.replace("allowance", "bands.top.threshold")) == refused(
      "r.tax wasn't amended: in income_tax.bands on 2023-01-01, as known on 2022-11-01, "
        + "the threshold of top (13000.00) isn't above that of higher (40000)"
    )
    expect run_command("{uprating} --through 2022-12-31").exit_code == 2
    expect read_file("r.tax") == example
    expect run_command(uprating.replace("r.tax", "x")).exit_code == 2
    expect read_file("x") is none
  })
}

test "a name is only added with --new" with scenarios {
  with_tool(() => {
    command = "amend r.tax levy -0.5% --from 2023-01-01 --through 2023-06-30 --enacted 2022-11-01"
    expect run_command(command)
      == refused("r.tax wasn't amended: nothing is named levy on 2023-01-01; --new would add it")
    expect run_command("{command} --new").exit_code == 0
    expect read_file("r.tax")
      == example + "levy = -0.5% from 2023-01-01 through 2023-06-30 enacted 2022-11-01\n"
  })
}

test "an amendment beneath a temporary value is saved with a warning" with scenarios {
  with_tool(() => {
    expect run_command("amend r.tax sales_tax.reduced 0.08 --from 2020-09-01 --enacted 2020-08-01")
      == CommandResult {
        stdout: "amended sales_tax.reduced from 2020-09-01 enacted 2020-08-01\n",
        stderr: "taxparams: warning: another version overrides this one on its first day\n",
      }

    expect run_command("show r.tax --on 2021-01-01").stdout.contains("reduced = 0.08 from")
  })
}

test "an amendment that starts on a temporary value's last day gets a warning" with scenarios {
  with_tool(() => {
    write_file("c.tax", orders_of_2022)
    expect run_command("amend c.tax rate 0.6 --from 2022-06-30 --enacted 2022-05-01")
      == CommandResult {
        stdout: "amended rate from 2022-06-30 enacted 2022-05-01\n",
        stderr: "taxparams: warning: another version overrides this one on its first day\n",
      }
  })
}

test "a section that ends a temporary value early is saved with a warning" with scenarios {
  with_tool(() => {
    relief = "0.00 --from 2022-01-01 --through 2022-12-31 --enacted 2021-12-01"
    expect run_command("amend r.tax sales_tax.reduced {relief}").exit_code == 0

    value = each(both_rates, "repealed")
    expect run_command("amend r.tax sales_tax {value} --from 2022-07-01 --enacted 2022-05-01")
      == CommandResult {
        stdout: "amended sales_tax from 2022-07-01 enacted 2022-05-01\n",
        stderr: "taxparams: warning: this cuts short a temporary version: "
          + "sales_tax.reduced from 2022-01-01 through 2022-12-31 enacted 2021-12-01\n",
      }

    expect not run_command("show r.tax sales_tax --on 2022-07-01 --known 2022-07-01").stdout
      .contains("0.00")
  })
}

test "whatever fails, the file is the old one or the amended one" with scenarios {
  with_tool(() => check_all_or_nothing(uprating))
}

test "a temporary amendment is written in both versions of its section" with scenarios {
  with_tool(() => {
    source = """
      fuel \{
        duty = 0.5
      }
      fuel from 2022-07-01 enacted 2021-11-01 cite "Fuel Act" \{
        duty = 0.60
      }

      """
    write_file("u.tax", source)
    options = "--from 2022-04-01 --through 2022-09-30 --enacted 2022-03-23 --cite 'Order 4'"
    line = `  duty = 0.00 from 2022-04-01 through 2022-09-30 enacted 2022-03-23 cite "Order 4"`
    expect run_command("amend u.tax fuel.duty 0.00 {options} --dry-run")
      == CommandResult { stdout: source.replace("}", "{line}\n}") }
  })
}

test "a new band goes between its neighbors' comments, with the file's line ends" with scenarios {
  with_tool(() => {
    start = "duty [\r\n  nil \{ threshold = 0; rate = 0% }  # Exempt.\r\n"
    end = "  # For large estates.\r\n  top \{ threshold = 500000; rate = 5% }\r\n]\r\n"
    band = `{ threshold = 125000.00; rate = 2% }`
    write_file("d.tax", start + end)
    expect run_command(
      "amend d.tax duty.mid '{band}' --new --from 2023-04-01 --enacted 2023-03-15 --dry-run"
    ) == CommandResult { stdout: "{start}  mid from 2023-04-01 enacted 2023-03-15 {band}\r\n{end}" }
  })
}

test "a new band that only fits at first is refused, with the day that clashes" with scenarios {
  with_tool(() => {
    source = """
      duty [
        nil \{ threshold = 0 }
        top \{
          threshold = 250
          threshold = 500 from 2023-01-01 through 2023-12-31 enacted 2022-06-01
        }
      ]
      """
    write_file("f.tax", source)
    expect run_command(
      `amend f.tax duty.mid '{ threshold = 300 }' --new --from 2023-01-01 --enacted 2022-11-01`
    )
      == refused(
        "f.tax wasn't amended: in duty on 2024-01-01, as known on 2022-11-01, "
          + "the threshold of top (250) isn't above that of mid (300)"
      )
  })
}
