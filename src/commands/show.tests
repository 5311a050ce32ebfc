import time
import server/scenarios { run_command, write_file }
import ../main { with_tool }
import ./fixtures { orders_of_2022, printed, refused }

test "show prints the whole tree" with scenarios {
  with_tool(() => {
    expect run_command("show r.tax --on 2020-08-01 --known 2020-08-01") == printed("""
      # In force on 2020-08-01, as known on 2020-08-01
      currency = "RUR"
      income_tax cite "Income Tax Act 2019" \{
        allowance = 15000.00 from 2020-04-01 through 2020-09-30 enacted 2020-03-20 cite "Emergency Relief Act 2020 s.1"
        bands from 2020-01-01 enacted 2019-11-05 cite "Finance Act 2019 s.4" [
          basic \{
            threshold = 0
            rate = 20%
          }
          higher \{
            threshold = 37500
            rate = 40%
          }
          top \{
            threshold = 150000
            rate = 45.0%
          }
        ]
      }
      sales_tax from 2020-07-01 through 2020-12-31 enacted 2020-06-29 cite "Stimulus Act 2020" \{
        standard = 0.160
        reduced = 0.050
      }
      """)
  })
}

test "show prints one path, as it was known earlier" with scenarios {
  with_tool(() => {
    expect run_command("show r.tax sales_tax.reduced --on 2020-08-01 --known 2020-06-28")
      == printed("""
        # In force on 2020-08-01, as known on 2020-06-28
        sales_tax from 2020-01-01 enacted 2019-11-05 cite "Sales Tax Act 2019" \{
          reduced = 0.070
        }
        """)
  })
}

test "show prints the repeal of a section above its path" with scenarios {
  with_tool(() => {
    write_file("c.tax", orders_of_2022)
    expect run_command("show c.tax levy.rate --on 2022-07-01 --known 2022-03-01") == printed("""
      # In force on 2022-07-01, as known on 2022-03-01
      levy = repealed from 2022-07-01 enacted 2022-03-01 cite "Repeal Act"
      """)
  })
}

test "both days default to today" with scenarios {
  with_tool(() => {
    today = time.date(Clock.now())
    expect run_command("show r.tax currency")
      == printed("# In force on {today}, as known on {today}\ncurrency = \"RUR\"")
  })
}

test "a path stays unknown until it's enacted" with scenarios {
  with_tool(() => {
    command = each(
      "show r.tax carbon --on 2024-01-01 --known",
      "changes r.tax carbon --from 2020-01-01 --to 2030-01-01 --known",
      "revisions r.tax carbon --on 2024-01-01 --from 2020-01-01 --to",
    )
    unknown = refused("r.tax: nothing is named carbon, as known on 2023-10-31")
    expect run_command("{command} 2023-10-31") == unknown
    expect run_command(
      "amend r.tax carbon.rate 25.00 --new --from 2024-01-01 --enacted 2023-11-01"
    ).exit_code == 0
    expect run_command("{command} 2023-10-31") == unknown
    expect run_command("{command} 2023-11-01").stdout.contains("25.00")
  })
}

test "a path that's enacted but not yet in force has an empty view" with scenarios {
  with_tool(() => {
    expect run_command("show r.tax sales_tax.reduced --on 2019-12-31 --known 2019-11-05")
      == printed("# In force on 2019-12-31, as known on 2019-11-05")
  })
}

test "a path doesn't show a value that once had the name of its section" with scenarios {
  with_tool(() => {
    write_file("s.tax", `s { a = 1 } s from 2021-01-01 enacted 2020-01-01 { a { b = 2 } }`)
    expect run_command("show s.tax s.a.b --on 2020-06-01 --known 2020-06-01")
      == printed("# In force on 2020-06-01, as known on 2020-06-01")
    expect run_command("changes s.tax s.a.b --from 2020-01-01 --to 2022-01-01 --known 2020-06-01")
      == printed("2021-01-01 s.a.b: none -> 2")
  })
}
