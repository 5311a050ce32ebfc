// The outcomes, files and commands that the tests of several commands use.
import server/scenarios { CommandResult }

pub fn printed(lines: Str) -> CommandResult { CommandResult { stdout: lines + "\n" } }

pub fn refused(message: Str) -> CommandResult {
  CommandResult { exit_code: 1, stderr: "taxparams: {message}\n" }
}

pub fn unchecked(path: Str) -> Text {
  "taxparams: warning: {path} isn't a band table, so its thresholds aren't checked\n"
}

pub const example: Str = embed "../../examples/ruritania.tax"

pub const uprating =
  "amend r.tax income_tax.allowance 13000.00 --from 2023-01-01 --enacted 2022-11-01"

pub const both_rates = `'{ standard = 0.20; reduced = 0.08 }'`

pub const amended_rates = """
  sales_tax from 2020-01-01 enacted 2019-11-05 \{
    standard = 0.190
    standard = 0.210 from 2024-01-01 enacted 2023-11-01 cite "Act 2023"
    reduced = 0.070
    reduced = 0.075 from 2021-06-01 enacted 2022-03-01
  }
  """

pub const orders_of_2022 = """
  grant = 300 from 2022-04-01 through 2022-06-30 enacted 2022-03-01 cite "Order 1"
  rate = 0.5 cite "Base Act"
  rate = 0.50 from 2022-04-01 through 2022-06-30 enacted 2022-03-01 cite "Order 2"
  levy \{ rate = 1% }
  levy = repealed from 2022-07-01 enacted 2022-03-01 cite "Repeal Act"
  """

pub const act_head = `enacted 2022-11-01 from 2023-01-01 cite "Finance Act 2022"`

pub const finance_act = """
  # The budget for 2023.
  {act_head}
  income_tax.allowance = 13000.00 cite "s.1"
  new income_tax.bands.middle \{ threshold = 45000; rate = 30% } cite "s.2"
  income_tax.bands.higher.threshold = 160000
  income_tax.bands.top.threshold = 200000
  sales_tax.reduced = 0.00 from 2023-04-01 through 2023-09-30
  sales_tax from 2023-07-01 \{
    standard = 0.20
    reduced = 0.080
  }

  """
