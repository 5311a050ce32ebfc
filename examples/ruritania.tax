# The taxes of Ruritania. Every figure is invented.

currency = "RUR"

income_tax cite "Income Tax Act 2019" {
  # Uprated in most budgets.
  allowance = 12000.00 from 2020-01-01 enacted 2019-11-05 cite "Finance Act 2019 s.3"
  allowance = 15000.00 from 2020-04-01 through 2020-09-30 enacted 2020-03-20
    cite "Emergency Relief Act 2020 s.1"
  allowance = 12500.00 from 2021-01-01 enacted 2020-11-03 cite "Finance Act 2020 s.2"
  allowance = 12570.00 from 2021-01-01 enacted 2021-06-15 cite "Correction Act 2021"  # Backdated.

  bands from 2020-01-01 enacted 2019-11-05 cite "Finance Act 2019 s.4" [
    basic { threshold = 0; rate = 20% }
    higher {
      threshold = 37500
      threshold = 40000 from 2022-01-01 enacted 2021-11-02 cite "Finance Act 2021 s.5"
      rate = 40%
    }
    top { threshold = 150000; rate = 45.0% }
  ]
}

sales_tax from 2020-01-01 enacted 2019-11-05 cite "Sales Tax Act 2019" {
  standard = 0.190
  reduced = 0.070
}
sales_tax from 2020-07-01 through 2020-12-31 enacted 2020-06-29 cite "Stimulus Act 2020" {
  standard = 0.160
  reduced = 0.050
}
