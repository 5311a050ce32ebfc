// The tests of changes and of revisions.
import server/scenarios { run_command }
import ../main { with_tool }
import ./fixtures { printed }

test "changes lists each step after the first day and up to the last" with scenarios {
  with_tool(() => {
    command = "changes r.tax income_tax --from 2020-01-01 --to 2021-01-01 --known 2021-06-14"
    expect run_command(command) == printed("""
      2020-04-01 income_tax.allowance: 12000.00 -> 15000.00 cite "Emergency Relief Act 2020 s.1"
      2020-10-01 income_tax.allowance: 15000.00 -> 12000.00 cite "Finance Act 2019 s.3"
      2021-01-01 income_tax.allowance: 12000.00 -> 12500.00 cite "Finance Act 2020 s.2"
      """)
    expect run_command("changes r.tax --from 2020-01-02 --to 2020-01-01").exit_code == 2
  })
}

test "revisions lists how one day's values were revised" with scenarios {
  with_tool(() => {
    command = "revisions r.tax --on 2021-02-01 --from 2020-01-01 --to 2022-12-31"
    expect run_command(command) == printed("""
      2020-11-03 income_tax.allowance: 12000.00 -> 12500.00 cite "Finance Act 2020 s.2"
      2021-06-15 income_tax.allowance: 12500.00 -> 12570.00 cite "Correction Act 2021"
      """)
  })
}
