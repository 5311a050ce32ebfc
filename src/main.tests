// These tests run the real main on a simulated machine. Those of a single command are in commands/.
import server/scenarios { CommandResult, check_concurrent, run_command, start_command, write_file }
import ./commands/fixtures { example, finance_act, refused, uprating }

// Runs `scene` on a machine that has the example as r.tax.
pub fn with_tool(scene: fn()) {
  scenarios.run(main, autostart: false, files: [("r.tax", example)], scene)
}

table Concurrent | arguments: Str {
  allowance      | uprating
  rival          | "amend r.tax income_tax.allowance 1 --from 2023-01-01 --enacted 2022-11-01"
  repeal         | "amend r.tax sales_tax repealed --from 2023-01-01 --enacted 2022-11-01"
  whole_act      | "enact r.tax fa.act"
  show           | "show r.tax --on 2024-01-01 --known 2024-01-01"
  get            | "get r.tax income_tax.allowance --on 2024-01-01 --known 2024-01-01"
}

test "two commands at once act as if one ran after the other" (
  first: Concurrent,
  second: Concurrent,
) with scenarios {
  with_tool(() => {
    write_file("fa.act", finance_act)
    check_concurrent(first.arguments, second.arguments)
  })
}

test "each failure has its message and exit code" with scenarios {
  with_tool(() => {
    write_file("bad.tax", "a = 1\nb")
    expect run_command("show bad.tax") == refused(`bad.tax:2:2: expected =, { or [`)
    expect run_command("show r.tax currency.x --known 2021-01-01")
      == refused("r.tax: nothing is named currency.x, as known on 2021-01-01")
    expect run_command("show x")
      == CommandResult { exit_code: 2, stderr: "taxparams: x: no such file or folder\n" }
    expect run_command("show r.tax --on 2021-02-29").exit_code == 2
    expect run_command("--help").stdout.contains("usage")
  })
}

test "a reader that goes away ends the tool with 141" with scenarios {
  with_tool(() => {
    process = start_command("show r.tax")
    process.close_output()
    expect process.wait_for_exit(1m) == 141
  })
}
