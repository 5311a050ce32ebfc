// The tests of changes and of revisions.
import server/scenarios { run_command, write_file }
import ../main { with_tool }
import ./fixtures { orders_of_2022, printed }

test "changes lists each step after the first day and up to the last" with scenarios {
  with_tool(() => {
    command = "changes r.tax income_tax --from 2020-01-01 --to 2021-01-01 --known 2021-06-14"
    expect run_command(command) == printed("""
      2020-04-01 income_tax.allowance: 12000.00 -> 15000.00 cite "Emergency Relief Act 2020 s.1"
      2020-10-01 income_tax.allowance: 15000.00 -> 12000.00 cite "Finance Act 2019 s.3"
      2021-01-01 income_tax.allowance: 12000.00 -> 12500.00 cite "Finance Act 2020 s.2"
      """)
    expect run_command("changes r.tax --from 2020-01-02 --to 2020-01-01").exit_code == 2
  })
}

test "changes lists values that come, return, expire and are repealed" with scenarios {
  with_tool(() => {
    write_file("c.tax", orders_of_2022)
    command = "changes c.tax --from 2022-01-01 --to 2022-12-31 --known 2022-12-31"
    expect run_command(command) == printed("""
      2022-04-01 grant: none -> 300 cite "Order 1"
      2022-04-01 rate: 0.5 -> 0.50 cite "Order 2"
      2022-07-01 rate: 0.50 -> 0.5 cite "Base Act"
      2022-07-01 levy.rate: 1% -> none cite "Repeal Act"
      2022-07-01 grant: 300 -> none
      """)
  })
}

test "revisions lists how one day's values were revised" with scenarios {
  with_tool(() => {
    command = "revisions r.tax --on 2021-02-01 --from 2020-01-01 --to 2022-12-31"
    expect run_command(command) == printed("""
      2020-11-03 income_tax.allowance: 12000.00 -> 12500.00 cite "Finance Act 2020 s.2"
      2021-06-15 income_tax.allowance: 12500.00 -> 12570.00 cite "Correction Act 2021"
      """)
  })
}
